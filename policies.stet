// Joins the shapes of many system calls into a policy, which has one program for each call.

pub module

must be proved

import ./argrules
import ./ban_bounds {
  fields_with_bound_outside_type, fields_with_bound_outside_type_spec, has_bound_outside_type,
}
import ./fields { Argument, Unclaimed }
import ./machine { Program, Registers, verdict }
import ./needless { without_needless, without_needless_spec }
import ./records { Record }
import ./shapes { Effect, Shape, joined, permits }

// One shape of one call. A record's refusal is kept here, so that the policy can report them all.
pub type Entry { call: u32, effect: Effect, outcome: Outcome }
  // That problem belongs to a whole call, and never to one entry.
  claim @outcome is not :refused(:no_allowed_shape(_))

type Outcome = shape(Shape) | refused(Problem)

// Allows the call when its arguments pass R's filter.
pub fn allow<R: Unclaimed + record of Argument>(call: u32) -> Entry {
  claim result.call == call and result.effect is :allows
  claim result.stands_for(fields.walk<R>())

  entry_for(call, :allows, fields.walk<R>())
}

// Forbids the call, whatever else allows it, when each register is either within its field's range
// or outside the integer or Bool type beneath that field. That type has to hold each of its bounds.
pub fn forbid<R: Unclaimed + record of Argument>(call: u32) -> Entry {
  claim result.call == call and result.effect is :forbids
  claim result.stands_for(fields.walk<R>())

  entry_for(call, :forbids, fields.walk<R>())
}

// This isn't generic, so its claims hold for whatever a record declares.
internal fn entry_for(call: u32, effect: Effect, record: Record) -> Entry {
  claim result.call == call and result.effect == effect
  claim result.stands_for(record)

  shape = argrules.shape_of(record) catch refusal {
    return Entry { call, effect, outcome: :refused(:refused_shape(call, refusal)) }
  }

  if effect is :forbids {
    names = fields_with_bound_outside_type(record)
    if not names.is_empty() {
      return Entry {
        call,
        effect,
        outcome: :refused(:bound_outside_type(call, record.name, names)),
      }
    }
  }

  Entry { call, effect, outcome: :shape(shape) }
}

// `bound_outside_type` names each of a ban's fields that has a bound which its type can't hold.
pub type Problem =
  | refused_shape(call: u32, refusal: argrules.Refusal)
  | no_allowed_shape(call: u32)
  | bound_outside_type(call: u32, shape: Text, fields: List<Text>)

// Says why there's no policy. It lists the refused entries in the order given, and then the calls
// that have only forbidden entries, lowest first.
pub data Refusal { problems: List<Problem> }

Refusal is Shown {
  fn text(self) -> Text { @problems.map(describe).join("\n") }
}

fn describe(problem: Problem) -> Text {
  match problem {
    :refused_shape(call, refusal) => "call {call}: {refusal}"
    :no_allowed_shape(call) => "call {call}: has no allowed shape"
    :bound_outside_type(call, shape, names) => {
      reasons = names.map(name => "{name} has a bound outside its type")
      "call {call}: can't forbid {shape}: {reasons.join("; ")}"
    }
  }
}

pub type Policy { calls: Map<u32, Call> }

// A listed call's shapes, in the order given, and the program that they make. The needless shapes
// aren't in the program, but are kept for explanations.
type Call { allowed: List<Shape>, forbidden: List<Shape>, program: Program }
  claim every registers: Registers {
    verdict(@program.instructions, registers) == permits(@allowed, @forbidden, registers)
  }
  claim @program.instructions.size <= 1 + 37 * @allowed.size + 73 * @forbidden.size

// If it's called in a constant, a refusal stops the build.
pub fn Policy.new(entries: [Entry]) -> Policy fails Refusal {
  claim succeeds == every entry in entries {
    entry.outcome is :shape(_) and has_allowed_entry(entries, entry.call)
  }

  claim if succeeds {
    every call: u32, registers: Registers {
      result.program(call).accepts(registers) == lets_through(entries, call, registers)
    }
  }

  claim if succeeds {
    every call: u32 { is_listing(result.calls, entries, call) }
  }

  claim if succeeds {
    every _, listed in result.calls { listed.omits_needless_shapes() }
  }

  // However many problems there are, none is left out, and none is made up.
  claim if fails Refusal { problems: found } {
    every problem: Problem {
      found.has(problem)
        == if problem is :no_allowed_shape(call) {
          has_only_bans(entries, call)
        } else {
          any entry in entries { entry.outcome == :refused(problem) }
        }
    }
  }

  problems = entries.filter_map(problem_of)
    + calls_with_only_bans(entries).map(call => Problem.no_allowed_shape(call))
  if not problems.is_empty() { fail Refusal { problems } }

  calls = calls_of(entries)
  prove every call: u32, registers: Registers {
    lets_through(entries, call, registers)
      == (calls.get(call) is some(listed) and permits(listed.allowed, listed.forbidden, registers))
  } by {
    a_listing_permits_what_its_entries_do(calls, entries, call, registers)
  }

  Policy { calls }
}

fn problem_of(entry: Entry) -> Problem? {
  if entry.outcome is :refused(problem) { problem } else { none }
}

fn calls_with_only_bans(entries: [Entry]) -> List<u32> {
  claim every call: u32 { result.has(call) == has_only_bans(entries, call) }
  claim every at in 1..result.size { result[at - 1] < result[at] }

  var allowed = Set<u32>()
  for done, entry in entries {
    invariant every call: u32 {
      allowed.has(call) == has_allowed_entry(entries[..done], call)
    }

    if entry.effect is :allows { allowed.add(entry.call) }
  }

  var calls = entries.filter(entry => not allowed.has(entry.call)).map(entry => entry.call).sorted()
  calls.dedup()
  calls
}

fn calls_of(entries: [Entry]) -> Map<u32, Call> {
  claim every call: u32 { is_listing(result, entries, call) }
  claim every _, listed in result { listed.omits_needless_shapes() }

  var calls = Map<u32, Call>()
  for number, group in entries.group_by(entry => entry.call) { calls[number] = Call(group) }
  calls
}

fn Call.new(entries: [Entry]) -> Call {
  claim result.has_shapes_of(entries)
  claim result.omits_needless_shapes()

  allowed = shapes_that(:allows, entries)
  forbidden = shapes_that(:forbids, entries)
  program =
    shapes.program_for(without_needless(allowed, :allows), without_needless(forbidden, :forbids))
  Call { allowed, forbidden, program }
}

fn shapes_that(effect: Effect, entries: [Entry]) -> List<Shape> {
  entries.filter_map(entry => {
    if entry.effect == effect and entry.outcome is :shape(shape) { shape } else { none }
  })
}

const unlisted_program = Program.reject_all()

// Returns the program for a call. If the call isn't listed, it rejects everything.
pub fn Policy.program(self, call: u32) -> read Program {
  listed = @calls.get(call) else return unlisted_program
  listed.program
}

// Each listed call and its program's listing, lowest first.
Policy is Shown {
  fn text(self) -> Text {
    @calls.keys().sorted().map(call => "call {call}:\n{@program(call)}").join("\n")
  }
}

// Why a call is or isn't let through. `no_shape_fits` has a misfit for each allowed entry.
pub type Explanation =
  | unlisted(call: u32)
  | forbidden(shape: Text)
  | allowed(shape: Text)
  | no_shape_fits(List<Misfit>)

// A shape's first field that's out of range.
pub data Misfit { field: Text, shape: Text }

Explanation is Shown {
  fn text(self) -> Text {
    match self {
      :unlisted(call) => "call {call} isn't listed"
      :forbidden(shape) => "forbidden by {shape}"
      :allowed(shape) => "allowed by {shape}"
      :no_shape_fits(misfits) =>
        "no shape fits: {misfits.map(misfit => "{misfit.field} of {misfit.shape}").join(", ")}"
    }
  }
}

// Names the first forbidden shape that fits, or else the first allowed one that does.
pub fn Policy.explain(self, call: u32, registers: Registers) -> Explanation {
  claim (result is :allowed(_)) == @program(call).accepts(registers)
  claim if @calls.get(call) is some(listed) {
    listed.is_explained_by(result, registers)
  } else {
    result == :unlisted(call)
  }

  listed = @calls.get(call) else return :unlisted(call)
  listed.explain(registers)
}

fn Call.explain(self, registers: Registers) -> Explanation {
  claim @is_explained_by(result, registers)

  for shape in @forbidden {
    if shape.fits_ban(registers) { return :forbidden(shape.name) }
  }

  var misfits = List<Misfit>()
  for shape in @allowed {
    at = shape.first_misfit(registers) else return :allowed(shape.name)
    misfits.push(Misfit { field: shape.slots[at].name, shape: shape.name })
  }

  :no_shape_fits(misfits)
}

// A record is refused just as `generate` would refuse it. A ban is also refused if it has a bound
// outside its type, and then just those fields are named. Otherwise the shape means what's
// record.
spec fn Entry.stands_for(self, record: Record) -> Bool {
  if not record.can_be_filtered() {
    return @outcome is :refused(:refused_shape(call, refusal))
      and call == @call
      and refusal.explains(record)
  }

  if @effect is :forbids
      and any at in 0..record.fields.size { has_bound_outside_type(record, at) } {
    return @outcome is :refused(:bound_outside_type(call, name, names))
      and call == @call
      and name == record.name
      and names == fields_with_bound_outside_type_spec(record)
  }

  @outcome is :shape(shape) and argrules.is_shape_of(record, shape) and every registers: Registers {
    shape.fits_spec(:allows, registers) == record.permits(registers)
  }
}

// Whether the arguments fit one of the call's allowed entries, and none of its forbidden ones.
spec fn lets_through(entries: [Entry], call: u32, registers: Registers) -> Bool {
  (any entry in entries {
    entry.call == call and entry.effect is :allows and entry.fits_spec(registers)
  })
    and not any entry in entries {
      entry.call == call and entry.effect is :forbids and entry.fits_spec(registers)
    }
}

internal spec fn Entry.fits_spec(self, registers: Registers) -> Bool {
  @outcome is :shape(shape) and shape.fits_spec(@effect, registers)
}

// A call is there if it has entries, and then it has all of their shapes, in the order given.
spec fn is_listing(calls: Map<u32, Call>, entries: [Entry], call: u32) -> Bool {
  calls.has(call) == is_listed(entries, call)
    and if calls.get(call) is some(listed) {
      listed.has_shapes_of(entries.filter(entry => entry.call == call))
    }
}

spec fn Call.has_shapes_of(self, entries: [Entry]) -> Bool {
  @allowed == entries.filter_map(entry => entry.shape_if(:allows))
    and @forbidden == entries.filter_map(entry => entry.shape_if(:forbids))
}

// The program has just the shapes that are without_needless, and is no longer than one with all of
// them.
spec fn Call.omits_needless_shapes(self) -> Bool {
  @program.instructions == joined(
    without_needless_spec(@allowed, :allows),
    without_needless_spec(@forbidden, :forbids),
  ) and @program.instructions.size <= joined(@allowed, @forbidden).size
}

spec fn Entry.shape_if(self, effect: Effect) -> Shape? {
  :shape(shape) = @outcome else return none
  if @effect == effect { shape } else { none }
}

spec fn is_listed(entries: [Entry], call: u32) -> Bool {
  any entry in entries { entry.call == call }
}

spec fn has_only_bans(entries: [Entry], call: u32) -> Bool {
  is_listed(entries, call) and not has_allowed_entry(entries, call)
}

spec fn has_allowed_entry(entries: [Entry], call: u32) -> Bool {
  any entry in entries { entry.call == call and entry.effect is :allows }
}

// The explanation is the first one that applies, and names the right shapes and fields.
spec fn Call.is_explained_by(self, explanation: Explanation, registers: Registers) -> Bool {
  if @forbidden.find_where(shape => shape.fits_spec(:forbids, registers)) is some(first) {
    return explanation is :forbidden(name) and name == @forbidden[first].name
  }

  if @allowed.find_where(shape => shape.fits_spec(:allows, registers)) is some(first) {
    return explanation is :allowed(name) and name == @allowed[first].name
  }

  explanation is :no_shape_fits(misfits)
    and misfits.size == @allowed.size
    and every at, shape in @allowed { is_misfit_of(shape, misfits[at], registers) }
}

spec fn is_misfit_of(shape: Shape, misfit: Misfit, registers: Registers) -> Bool {
  misfit.shape == shape.name and any at in 0..shape.slots.size {
    shape.first_fails_at(at, registers) and misfit.field == shape.slots[at].name
  }
}

proof fn a_listing_permits_what_its_entries_do(
  calls: Map<u32, Call>,
  entries: [Entry],
  call: u32,
  registers: Registers,
) {
  require is_listing(calls, entries, call)

  claim lets_through(entries, call, registers)
    == (calls.get(call) is some(listed) and permits(listed.allowed, listed.forbidden, registers))

  if calls.get(call) is some(listed) {
    own = entries.filter(entry => entry.call == call)
    prove lets_through(entries, call, registers) == lets_through(own, call, registers)
    prove (any shape in listed.allowed { shape.fits_spec(:allows, registers) })
      == any entry in own { entry.effect is :allows and entry.fits_spec(registers) }
    prove (any shape in listed.forbidden { shape.fits_spec(:forbids, registers) })
      == any entry in own { entry.effect is :forbids and entry.fits_spec(registers) }
  }
}

pub proof fn repeating_an_entry_changes_no_program(entries: [Entry], call: u32) {
  require entries.size > 0, entries[..entries.size - 1].has(entries[entries.size - 1])

  claim if Policy(entries[..entries.size - 1]) returns before {
    Policy(entries) returns after
      and after.program(call).instructions == before.program(call).instructions
  }

  earlier = entries[..entries.size - 1]
  repeat = entries[entries.size - 1]
  prove entries == earlier + [repeat]
  a_repeat_adds_no_shape(earlier, repeat, call, :allows)
  a_repeat_adds_no_shape(earlier, repeat, call, :forbids)
}

spec fn shapes_for(entries: [Entry], call: u32, effect: Effect) -> [Shape] {
  entries.filter(entry => entry.call == call).filter_map(entry => entry.shape_if(effect))
}

proof fn a_repeat_adds_no_shape(entries: [Entry], repeat: Entry, call: u32, effect: Effect) {
  require entries.has(repeat)

  claim without_needless_spec(shapes_for(entries + [repeat], call, effect), effect)
    == without_needless_spec(shapes_for(entries, call, effect), effect)

  if repeat.call == call and repeat.shape_if(effect) is some(shape) {
    needless.a_repeat_is_left_out(shapes_for(entries, call, effect), shape, effect)
  }
}
