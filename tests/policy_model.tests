// Compares generated policies with a plain version of their rules. It has each record's bounds
// written out by hand, and shares no code with the package.

import argrules/machine { Registers }
import argrules/policies { Entry, Policy, allow, forbid }

type Mode = distinct i8 where -2 <= it <= 1

data Anything {}
data Signed { a: Int where it >= -1, b: i32 where it == -1 }
data Narrow { a: Mode, b: u16, c: Bool } where a <= 0
data Wide { a: u64 where it >= 1 << 63, b: u32 where it <= 1 }
data Empty { a: u8, b: u32 where it > 0xffff_ffff }
data Six { a: Size, b: i16, c: u8, d: Int, e: Int, f: u32 where it >= 1 }

type Kind = anything | signed | narrow | wide | empty | six

data Bounds { low: i128, high: i128 }
data ModelField { name: Text, declared: Bounds, base: Bounds }
data ModelShape { name: Text, fields: List<ModelField> }

fn span(low: i128, high: i128) -> Bounds { Bounds { low, high } }

fn signed(bits: Int) -> Bounds { span(-(i128(1) << (bits - 1)), (i128(1) << (bits - 1)) - 1) }

fn unsigned(bits: Int) -> Bounds { span(0, (i128(1) << bits) - 1) }

fn field(name: Str, base: Bounds, declared: Bounds? = none) -> ModelField {
  ModelField { name, base, declared: declared else base }
}

fn shape(name: Str, fields: [ModelField]) -> ModelShape { ModelShape { name, fields } }

fn model_of(kind: Kind) -> ModelShape {
  match kind {
    :anything => shape("Anything", [])
    :signed => shape("Signed", [
      field("a", signed(64), span(-1, signed(64).high)),
      field("b", signed(32), span(-1, -1)),
    ])
    :narrow => shape("Narrow", [
      field("a", signed(8), span(-2, 0)),
      field("b", unsigned(16)),
      field("c", unsigned(1)),
    ])
    :wide => shape("Wide", [
      field("a", unsigned(64), span(1 << 63, unsigned(64).high)),
      field("b", unsigned(32), span(0, 1)),
    ])
    :empty => shape("Empty", [field("a", unsigned(8)), field("b", unsigned(32), span(1, 0))])
    :six => shape("Six", [
      field("a", signed(64), span(0, 1 << 56)),
      field("b", signed(16)),
      field("c", unsigned(8)),
      field("d", signed(64)),
      field("e", signed(64)),
      field("f", unsigned(32), span(1, 0xffff_ffff)),
    ])
  }
}

// With only two calls, entries often share one. A third is never listed.
type Listed = u32 where it <= 1

data Line { call: Listed, is_ban: Bool, kind: Kind }

fn entry_of(line: Line) -> Entry {
  (allowed, forbidden) = match line.kind {
    :anything => (allow<Anything>(line.call), forbid<Anything>(line.call))
    :signed => (allow<Signed>(line.call), forbid<Signed>(line.call))
    :narrow => (allow<Narrow>(line.call), forbid<Narrow>(line.call))
    :wide => (allow<Wide>(line.call), forbid<Wide>(line.call))
    :empty => (allow<Empty>(line.call), forbid<Empty>(line.call))
    :six => (allow<Six>(line.call), forbid<Six>(line.call))
  }

  if line.is_ban { forbidden } else { allowed }
}

fn has(bounds: Bounds, value: i128) -> Bool { bounds.low <= value <= bounds.high }

// The fields that stop the arguments from fitting a line's shape.
fn obstacles(line: Line, registers: Registers) -> List<Text> {
  var names = List<Text>()
  for at, each_field in model_of(line.kind).fields {
    value = if each_field.base.low < 0 {
      i128(Int.wrap(registers[at]))
    } else {
      i128(registers[at])
    }

    fits = has(each_field.declared, value) or (line.is_ban and not has(each_field.base, value))
    if not fits { names.push(each_field.name) }
  }

  names
}

fn model_answer(lines: [Line], call: u32, registers: Registers) -> Text {
  own = lines.filter(line => line.call == call)
  if own.is_empty() { return "call {call} isn't listed" }
  fitting = own.filter(line => obstacles(line, registers).is_empty())
  if fitting.first_where(line => line.is_ban) is some(ban) {
    return "forbidden by {model_of(ban.kind).name}"
  }

  if fitting.first() is some(line) { return "allowed by {model_of(line.kind).name}" }
  misfits = own
    .filter(line => not line.is_ban)
    .map(line => "{obstacles(line, registers)[0]} of {model_of(line.kind).name}")
  "no shape fits: {misfits.join(", ")}"
}

const telling_values: List<i128> = [
  -0x8000_0001,
  -129,
  -3,
  -2,
  -1,
  0,
  1,
  2,
  256,
  0xffff_ffff,
  1 << 32,
  (1 << 56) + 1,
  1 << 63,
]

test "a policy agrees with the plain version, in either order" (
  lines: List<Line>,
  rest: [Bool; 4],
) {
  entries = lines.map(entry_of)
  only_banned = [u32(0), 1].filter(call => {
    lines.any(line => line.call == call) and lines.all(line => line.call != call or line.is_ban)
  })

  if not only_banned.is_empty() {
    problems: List<policies.Problem> = only_banned.map(call => :no_allowed_shape(call))
    expect Policy(entries) fails policies.Refusal { problems }
    return
  }

  policy = Policy(entries)
  reversed = Policy(entries.reversed())
  var registers: Registers = [0; 6]
  for at, is_set in rest {
    registers[at + 2] = if is_set { 2 } else { 0 }
  }

  for first in telling_values {
    for second in telling_values {
      registers[0] = u64.wrap(first)
      registers[1] = u64.wrap(second)
      for call in [u32(0), 1, 2] {
        expected = model_answer(lines, call, registers)
        expect "{policy.explain(call, registers)}" == expected
        expect policy.program(call).accepts(registers) == expected.starts_with("allowed")
        expect reversed.program(call).accepts(registers) == expected.starts_with("allowed")
      }
    }
  }
}
