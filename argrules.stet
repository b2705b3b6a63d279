// Turns a record type that describes a system call's arguments into a program for the filter
// machine, which accepts a call exactly when each argument is within its field's range.

pub module

must be proved

import ./fields { Argument, Unclaimed }
import ./machine { Program, Registers, register_count }
import ./records { Record }
import ./shapes { Shape, Slot }
import ./words { Words }

pub type Reason = records.Reason

// A `record_rule` is a condition of the record's own `where` that isn't a range on one field.
pub type Problem = field(name: Text, reason: Reason) | record_rule(Text)

// Says why a record has no filter.
pub data Refusal { record: Text, problems: List<Problem> }

Refusal is Shown {
  fn text(self) -> Text {
    "can't filter {@record}: {@problems.map(describe).join("; ")}"
  }
}

fn describe(problem: Problem) -> Text {
  match problem {
    :field(name, :pointer) =>
      "{name} is a pointer, a slice or a borrow, which a filter can't follow"
    :field(name, :not_an_integer) => "{name} isn't an integer that fits in a register"
    :field(name, :not_a_range(rule)) => "{name} has the rule `{rule}`, which isn't a constant range"
    :field(name, :no_register) => "{name} comes after the last of the {register_count} registers"
    :record_rule(rule) => "the rule `{rule}` isn't a constant range on one field"
  }
}

// Returns the filter for R, whose first field is register 0, and so on. If it's called in a
// constant, a refusal stops the build.
pub fn generate<R: Unclaimed + record of Argument>() -> Program fails Refusal {
  spec record = fields.walk<R>()

  claim succeeds == record.can_be_filtered()
  claim if succeeds {
    every registers: Registers { result.accepts(registers) == record.permits(registers) }
  }

  shape_of(fields.walk<R>()).filter()
}

// A generic function is proved only for the types that it's given. This one isn't generic, so its
// claims hold for whatever a record declares, as those of `Shape.filter` do for any shape.
internal fn shape_of(record: Record) -> Shape fails Refusal {
  // Without the two lemmas, the proof takes a long search in a user's project.
  claim succeeds == record.can_be_filtered() by { records.readings_decide_the_refusal(record) }
  claim if succeeds {
    every registers: Registers {
      result.fits_spec(:allows, registers) == record.permits(registers)
    }
  } by {
    records.readings_decide_the_answer(record, registers)
  }

  claim if succeeds { is_shape_of(record, result) }
  claim if fails Refusal(refusal) { refusal.explains(record) }

  // However many other problems there are, no pointer goes unnamed.
  claim every field in record.fields {
    if field.type_reading is :refused(:pointer) {
      fails Refusal { problems: found, .. } and found.has(:field(field.name, :pointer))
    }
  }

  var slots = List<Slot>(), problems = List<Problem>()
  for at, field in record.fields {
    // Without this, the proof takes a long search in a user's project.
    invariant problems == field_problems(record, at)
    invariant if problems.is_empty() {
      slots.size == at and every done in 0..at { is_slot_of(record, done, slots[done]) }
    }

    match record.reading_of(at) {
      :refused(reason) => problems.push(:field(field.name, reason))
      :range(_, _) if at >= register_count => problems.push(:field(field.name, :no_register))
      :range(range, base) => slots.push(Slot { name: field.name, words: Words { base, range } })
    }
  }

  for rule in record.rules_of(none) { problems.push(:record_rule(rule.source)) }
  if not problems.is_empty() { fail Refusal { record: record.name, problems } }
  Shape { name: record.name, slots }
}

internal spec fn is_shape_of(record: Record, shape: Shape) -> Bool {
  shape.name == record.name
    and shape.slots.size == record.fields.size
    and every at, slot in shape.slots { is_slot_of(record, at, slot) }
}

spec fn is_slot_of(record: Record, at: Int, slot: Slot) -> Bool {
  0 <= at < record.fields.size
    and record.fields[at].name == slot.name
    and record.reading_of(at) == :range(slot.words.range, slot.words.base)
}

// The problems are those of the fields, in their order, and then the record's own rules.
internal spec fn Refusal.explains(self, record: Record) -> Bool {
  @record == record.name
    and @problems
      == field_problems(record, record.fields.size)
        + record.rules_of(none).map(rule => Problem.record_rule(rule.source))
}

// One problem for each of the first `count` fields that's unfit. A field past the last register
// keeps its own reason, if any.
spec fn field_problems(record: Record, count: Int) -> [Problem] {
  decreases count

  field = record.fields.get(count - 1) else return []
  earlier = field_problems(record, count - 1)
  if record.reading_of(count - 1) is :refused(reason) {
    return earlier + [:field(field.name, reason)]
  }

  if count > register_count { earlier + [:field(field.name, :no_register)] } else { earlier }
}
