// Compares generated policies with a plain version of their rules. It has each record's bounds
// written out by hand, and shares no code with the package.

import argrules/machine { Instruction, Registers }
import argrules/policies { Entry, Policy, allow, forbid }

type Mode = distinct i8 where -2 <= it <= 1

data Anything {}
data Signed { a: Int where it >= -1, b: i32 where it == -1 }
data Narrow { a: Mode, b: u16, c: Bool } where a <= 0
data Wide { a: u64 where it >= 1 << 63, b: u32 where it <= 1 }
data Empty { a: u8, b: u32 where 1 <= it <= 0 }
data Beyond { a: u8, b: u32 where it > 0xffff_ffff }
data Six { a: Size, b: i16, c: u8, d: Int, e: Int, f: u32 where it >= 1 }
data Whole { a: Int, b: u64 }
data Byte { a: u8 }
data WideByte { a: Int where 0 <= it <= 255 }
data Negative { a: Int where it < 0 }

type Kind =
  | anything
  | signed
  | narrow
  | wide
  | empty
  | beyond
  | six
  | whole
  | byte
  | wide_byte
  | negative

data Bounds { low: i128, high: i128 }
data ModelField { name: Text, declared: Bounds, base: Bounds }
data ModelShape { name: Text, fields: List<ModelField> }

fn span(low: i128, high: i128) -> Bounds { Bounds { low, high } }

fn signed(bits: Int) -> Bounds { span(-(i128(1) << (bits - 1)), (i128(1) << (bits - 1)) - 1) }

fn unsigned(bits: Int) -> Bounds { span(0, (i128(1) << bits) - 1) }

fn field(name: Str, base: Bounds, declared: Bounds? = none) -> ModelField {
  ModelField { name, base, declared: declared else base }
}

fn shape(name: Str, fields: [ModelField]) -> ModelShape { ModelShape { name, fields } }

fn model_of(kind: Kind) -> ModelShape {
  match kind {
    :anything => shape("Anything", [])
    :signed => shape("Signed", [
      field("a", signed(64), span(-1, signed(64).high)),
      field("b", signed(32), span(-1, -1)),
    ])
    :narrow => shape("Narrow", [
      field("a", signed(8), span(-2, 0)),
      field("b", unsigned(16)),
      field("c", unsigned(1)),
    ])
    :wide => shape("Wide", [
      field("a", unsigned(64), span(1 << 63, unsigned(64).high)),
      field("b", unsigned(32), span(0, 1)),
    ])
    :empty => shape("Empty", [field("a", unsigned(8)), field("b", unsigned(32), span(1, 0))])
    :beyond => shape("Beyond", [
      field("a", unsigned(8)),
      field("b", unsigned(32), span(1 << 32, 0xffff_ffff)),
    ])
    :six => shape("Six", [
      field("a", signed(64), span(0, 1 << 56)),
      field("b", signed(16)),
      field("c", unsigned(8)),
      field("d", signed(64)),
      field("e", signed(64)),
      field("f", unsigned(32), span(1, 0xffff_ffff)),
    ])
    :whole => shape("Whole", [field("a", signed(64)), field("b", unsigned(64))])
    :byte => shape("Byte", [field("a", unsigned(8))])
    :wide_byte => shape("WideByte", [field("a", signed(64), span(0, 255))])
    :negative => shape("Negative", [field("a", signed(64), span(signed(64).low, -1))])
  }
}

// With only two calls, entries often share one. A third is never listed.
type Listed = u32 where it <= 1

data Line { call: Listed, is_ban: Bool, kind: Kind }

fn entry_of(line: Line) -> Entry {
  (allowed, forbidden) = match line.kind {
    :anything => (allow<Anything>(line.call), forbid<Anything>(line.call))
    :signed => (allow<Signed>(line.call), forbid<Signed>(line.call))
    :narrow => (allow<Narrow>(line.call), forbid<Narrow>(line.call))
    :wide => (allow<Wide>(line.call), forbid<Wide>(line.call))
    :empty => (allow<Empty>(line.call), forbid<Empty>(line.call))
    :beyond => (allow<Beyond>(line.call), forbid<Beyond>(line.call))
    :six => (allow<Six>(line.call), forbid<Six>(line.call))
    :whole => (allow<Whole>(line.call), forbid<Whole>(line.call))
    :byte => (allow<Byte>(line.call), forbid<Byte>(line.call))
    :wide_byte => (allow<WideByte>(line.call), forbid<WideByte>(line.call))
    :negative => (allow<Negative>(line.call), forbid<Negative>(line.call))
  }

  if line.is_ban { forbidden } else { allowed }
}

fn has(bounds: Bounds, value: i128) -> Bool { bounds.low <= value <= bounds.high }

fn fits(model: ModelField, is_ban: Bool, word: u64) -> Bool {
  value = if model.base.low < 0 { i128(Int.wrap(word)) } else { i128(word) }
  has(model.declared, value) or (is_ban and not has(model.base, value))
}

// The fields that stop the arguments from fitting a line's shape.
fn obstacles(line: Line, registers: Registers) -> List<Text> {
  var names = List<Text>()
  for at, each_field in model_of(line.kind).fields {
    if not fits(each_field, line.is_ban, registers[at]) { names.push(each_field.name) }
  }

  names
}

// The problem with a ban whose fields' types don't hold all of its bounds.
fn problem_of(line: Line) -> policies.Problem? {
  model = model_of(line.kind)
  names = model.fields
    .filter(each_field => {
      not has(each_field.base, each_field.declared.low)
        or not has(each_field.base, each_field.declared.high)
    })
    .map(each_field => each_field.name)
  if not line.is_ban or names.is_empty() { return none }
  :bound_outside_type(line.call, model.name, names)
}

fn only_banned(lines: [Line]) -> List<policies.Problem> {
  [u32(0), 1]
    .filter(call => {
      lines.any(line => line.call == call) and lines.all(line => line.call != call or line.is_ban)
    })
    .map(call => policies.Problem.no_allowed_shape(call))
}

test "a policy is refused for just what the plain version finds" (lines: List<Line>) {
  problems = lines.filter_map(problem_of) + only_banned(lines)
  if problems.is_empty() {
    _ = Policy(lines.map(entry_of))
  } else {
    expect Policy(lines.map(entry_of)) fails policies.Refusal { problems }
  }
}

fn model_answer(lines: [Line], call: u32, registers: Registers) -> Text {
  own = lines.filter(line => line.call == call)
  if own.is_empty() { return "call {call} isn't listed" }
  fitting = own.filter(line => obstacles(line, registers).is_empty())
  if fitting.first_where(line => line.is_ban) is some(ban) {
    return "forbidden by {model_of(ban.kind).name}"
  }

  if fitting.first() is some(line) { return "allowed by {model_of(line.kind).name}" }
  misfits = own
    .filter(line => not line.is_ban)
    .map(line => "{obstacles(line, registers)[0]} of {model_of(line.kind).name}")
  "no shape fits: {misfits.join(", ")}"
}

const telling_values: List<i128> = [
  -0x8000_0001,
  -129,
  -3,
  -2,
  -1,
  0,
  1,
  2,
  256,
  0xffff_ffff,
  1 << 32,
  (1 << 56) + 1,
  1 << 63,
]

test "a policy agrees with the plain version, in either order" (
  drawn: List<Line>,
  rest: [Bool; 4],
) {
  lines = drawn.filter(line => problem_of(line) is none)
  if not only_banned(lines).is_empty() { return }
  entries = lines.map(entry_of)
  policy = Policy(entries)
  reversed = Policy(entries.reversed())
  var registers: Registers = [0; 6]
  for at, is_set in rest {
    registers[at + 2] = if is_set { 2 } else { 0 }
  }

  for first in telling_values {
    for second in telling_values {
      registers[0] = u64.wrap(first)
      registers[1] = u64.wrap(second)
      for call in [u32(0), 1, 2] {
        expected = model_answer(lines, call, registers)
        expect "{policy.explain(call, registers)}" == expected
        expect policy.program(call).accepts(registers) == expected.starts_with("allowed")
        expect reversed.program(call).accepts(registers) == expected.starts_with("allowed")
      }
    }
  }
}

// Two fields can only start to differ at or beside a bound, so those are the words to try.
fn covers(wide: Line, narrow: Line) -> Bool {
  if wide.call != narrow.call or wide.is_ban != narrow.is_ban { return false }
  narrow_fields = model_of(narrow.kind).fields
  for at, outer in model_of(wide.kind).fields {
    inner = narrow_fields.get(at) else field("any", unsigned(64))
    for bounds in [outer.declared, outer.base, inner.declared, inner.base] {
      for value in [bounds.low - 1, bounds.low, bounds.high, bounds.high + 1] {
        word = u64.wrap(value)
        if fits(inner, narrow.is_ban, word) and not fits(outer, wide.is_ban, word) { return false }
      }
    }
  }

  true
}

fn without_needless(lines: [Line]) -> List<Line> {
  var kept = List<Line>()
  for at, line in lines {
    is_needless = lines[..at].any(earlier => covers(earlier, line))
      or lines[at + 1..].any(later => covers(later, line) and not covers(line, later))
    if not is_needless { kept.push(line) }
  }

  kept
}

// What a line adds to a program. It's found from a policy in which nothing could be needless.
fn part_for(line: Line) -> List<Instruction> {
  if line.is_ban {
    policy = Policy([allow<Anything>(line.call), entry_of(line)])
    instructions = policy.program(line.call).instructions
    instructions[..instructions.size - 2]
  } else {
    policy = Policy([entry_of(line)])
    instructions = policy.program(line.call).instructions
    instructions[..instructions.size - 1]
  }
}

// The program that has every one of a call's lines: the bans, and then the allowed shapes.
fn whole_program(lines: [Line], call: u32) -> List<Instruction> {
  lines.filter(line => line.call == call and line.is_ban).flat_map(part_for)
    + lines.filter(line => line.call == call and not line.is_ban).flat_map(part_for)
    + [:reject]
}

test "a program has just the entries that aren't needless, and a repeat doesn't change it" (
  drawn: List<Line>,
  kind: Kind,
) {
  lines = drawn.filter(line => problem_of(line) is none)
    + [Line { call: 0, is_ban: false, kind }, Line { call: 1, is_ban: false, kind }]
  policy = Policy(lines.map(entry_of))
  for call in [u32(0), 1] {
    instructions = policy.program(call).instructions
    expect instructions == whole_program(without_needless(lines), call)
    expect instructions.size <= whole_program(lines, call).size
  }

  for line in lines {
    expect "{Policy((lines + [line]).map(entry_of))}" == "{policy}"
  }
}
