// These rules are made by hand, so they include some that the compiler doesn't report today.

import ./fields { walk }
import ./sample_ranges { any_u8, unsigned }

fn closed(bound: Int) -> End { End { words: "", whole: bound, is_open: false } }

fn in_words(words: Str) -> End { End { words, whole: none, is_open: false } }

fn at_most(part: Str, end: End, unit: type_parts.Unit = :number) -> Rule {
  range = type_parts.Range { part, unit, low: none, high: end }
  Rule { message: none, source: "the limit", range }
}

fn byte_up_to(high: u64) -> Reading { :range(unsigned(0, high), base: any_u8) }

fn not_a_range(source: Str) -> Rule { Rule { message: none, source, range: none } }

test "a bound that no Int can hold is read from its digits" {
  expect number_in(in_words("18446744073709551615")) == i128(u64.max_value())
  expect number_in(in_words("-9223372036854775809")) == i128(Int.min_value()) - 1
}

// std doesn't claim that `i128.parse` fails on these, so no proof covers them.
test "a bound that isn't a decimal integer is refused, and not guessed at" {
  too_large = "170141183460469231731687303715884105728"
  words = each("", "-", "2.5", "1e3", "5s", "0x10", "1_000", " 7", too_large)
  rule = at_most("", in_words(words))
  expect narrowed(byte_up_to(255), [rule]) == :refused(:not_a_range("the limit"))
}

test "a limit on a size isn't taken for a limit on the value" {
  rule = at_most("", closed(7), each(:bytes, :characters, :items))
  expect narrowed(byte_up_to(255), [rule]) == :refused(:not_a_range("the limit"))
}

test "a field is refused for its first rule that isn't a range" {
  rules = [at_most("", closed(7)), not_a_range("first"), not_a_range("second")]
  expect narrowed(byte_up_to(255), rules[..1]) == byte_up_to(7)
  expect narrowed(byte_up_to(255), rules) == :refused(:not_a_range("first"))
  expect narrowed(:refused(:pointer), rules) == :refused(:pointer)
}

fn call_of(byte_names: [Str], own_rules: [Rule]) -> Record {
  bytes = byte_names.map(name => Field { name, type_reading: byte_up_to(255), type_rules: [] })
  Record { name: "Call", fields: bytes, own_rules }
}

fn readings_of(record: Record) -> List<Reading> {
  List.filled_by(record.fields.size, at => record.reading_of(at))
}

test "a record's rule goes to the field that it names, and to no other" {
  rules = [at_most("b", closed(9)), not_a_range("a < b"), at_most("a", closed(7))]
  record = call_of(["a", "ab", "b"], rules)
  expect readings_of(record) == [byte_up_to(7), byte_up_to(255), byte_up_to(9)]
  expect record.rules_of(none) == [not_a_range("a < b")]
}

test "a range that names no field is kept as a rule of the record, and not dropped" {
  rule = at_most(each("", "b", "a.size"), closed(7))
  record = call_of(["a"], [rule])
  expect readings_of(record) == [byte_up_to(255)]
  expect record.rules_of(none) == [rule]
}

type Hex = u8 where it < 16
type Octal = Hex where it < 8

data Digit { value: Octal where it < 7 } where value < 6

test "a field keeps the integer type beneath it, however many times it's narrowed" {
  record = walk<Digit>()
  expect record.fields.map(field => field.name) == ["value"]
  expect readings_of(record) == [byte_up_to(5)]
}
