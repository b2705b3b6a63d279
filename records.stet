// Applies a record's rules, to find the range of each field.

part proofs/records

import type_parts { End, Rule }
import ./machine { Registers, register_count }
import ./ranges { Range, value_of }

// Why a field can't be filtered. `pointer` covers slices, borrows and owners of memory too, and
// `not_a_range` holds the rule as its author wrote it.
pub type Reason = pointer | not_an_integer | not_a_range(Text) | no_register

// `base` is the range of the integer or Bool type beneath the field, which no rule narrows.
internal type Reading = range(Range, base: Range) | refused(Reason)

// What the compiler reports about a field's type. The rules of that type, and of each one beneath
// it, have been applied to `type_reading`. The record's own rules haven't.
internal data Field { name: Text, type_reading: Reading, type_rules: List<Rule> }

// `own_rules` are the conditions of the record's own `where`.
internal data Record { name: Text, fields: List<Field>, own_rules: List<Rule> }

// Returns a field's reading with every rule applied, both its type's and the record's own.
internal fn Record.reading_of(self, at: Int) -> Reading {
  require 0 <= at < @fields.size

  claim is_narrowing(@fields[at].type_reading, @rules_of(at), result)

  narrowed(@fields[at].type_reading, @rules_of(at))
}

// Returns the record's own rules that bound one field, or with none, those that bound no field.
internal fn Record.rules_of(self, owner: Int?) -> List<Rule> {
  claim every rule in @own_rules { result.has(rule) == (@owner_of(rule) == owner) }
  claim every rule in result { @own_rules.has(rule) }

  @own_rules.filter(rule => @owner_of(rule) == owner)
}

// Returns the position of the field that a rule bounds.
internal fn Record.owner_of(self, rule: Rule) -> Int? {
  claim (result is not none) == @fields.any(field => rule.range?.part == field.name)
  claim if result is some(at) {
    0 <= at < @fields.size and rule.range?.part == @fields[at].name
  }

  range = try rule.range
  @fields.find_where(field => field.name == range.part)
}

internal fn narrowed(reading: Reading, rules: [Rule]) -> Reading {
  claim is_narrowing(reading, rules, result)

  :range(whole, base) = reading else return reading
  var range = whole
  for rule in rules {
    range = narrowed_by(range, rule) else return :refused(:not_a_range(rule.source))
  }

  :range(range, base)
}

// Returns none unless the rule only puts integer bounds on a value.
fn narrowed_by(take range: Range, rule: Rule) -> Range? {
  claim (result is not none) == is_range(rule)
  claim if result is some(left) { left.is_signed == (old range).is_signed }
  claim if result is some(left) {
    every value: i128 {
      left.has(value) == ((old range).has(value) and allows(rule, value))
    }
  }

  declared = try rule.range
  if declared.unit is not :number { return none }
  if declared.low is some(end) { range.raise_low(try number_in(end), end.is_open) }
  if declared.high is some(end) { range.lower_high(try number_in(end), end.is_open) }
  range
}

// `whole` is an Int, so a u64's bound of 2^63 or more only comes as decimal digits.
internal fn number_in(end: End) -> i128? {
  claim if end.whole is some(whole) { result is some(bound) and bound == whole }
  claim if end.whole is none and parsed_int(end.words) is some(number) {
    if i128.min_value() <= number <= i128.max_value() { result is some(bound) and bound == number }
  }

  if end.whole is some(whole) { return whole }
  i128.parse(end.words) catch _ { return none }
}

internal spec fn Record.can_be_filtered(self) -> Bool {
  @fields.size <= register_count
    and (every field in @fields { field.type_reading is :range(_, _) })
    and every rule in @own_rules { is_range(rule) and @owner_of(rule) is not none }
}

// Whether a call meets each field's type and every one of the record's rules.
internal spec fn Record.permits(self, registers: Registers) -> Bool {
  @fields.size <= register_count
    and (every at, field in @fields {
      field.type_reading is :range(range, _) and range.contains_spec(registers[at])
    })
    and every rule in @own_rules {
      @owner_of(rule) is some(at)
        and @fields[at].type_reading is :range(range, _)
        and allows(rule, value_of(registers[at], range.is_signed))
    }
}

// What a reading becomes under some rules. A refusal stands. A range keeps its base and just the
// values that every rule allows, or is refused for the first rule that isn't a range.
spec fn is_narrowing(before: Reading, rules: [Rule], after: Reading) -> Bool {
  :range(whole, base) = before else return after == before
  if rules.first_where(rule => not is_range(rule)) is some(rule) {
    return after is :refused(:not_a_range(source)) and source == rule.source
  }

  after is :range(left, kept)
    and kept == base
    and left.is_signed == whole.is_signed
    and every value: i128 {
      left.has(value) == (whole.has(value) and every rule in rules { allows(rule, value) })
    }
}

spec fn is_range(rule: Rule) -> Bool {
  rule.range is some(declared)
    and declared.unit is :number
    and (if declared.low is some(end) { number_in(end) is not none })
    and (if declared.high is some(end) { number_in(end) is not none })
}

// What a rule means. One that isn't a range allows nothing, so it can't be left out unnoticed.
spec fn allows(rule: Rule, value: Int) -> Bool {
  is_range(rule)
    and (if rule.range?.low is some(end) and number_in(end) is some(low) {
      if end.is_open { low < value } else { low <= value }
    })
    and (if rule.range?.high is some(end) and number_in(end) is some(high) {
      if end.is_open { value < high } else { value <= high }
    })
}
