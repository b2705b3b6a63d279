// Records that get no filter.

import argrules { Refusal }

fn pointers(names: [Str]) -> List<argrules.Problem> { names.map(name => :field(name, :pointer)) }

data Write { descriptor: u32, buffer: [u8], label: Str, flags: u8 where it <= 7, count: read Int }

test "each slice and borrow is named, and no other field is" {
  problems = pointers(["buffer", "label", "count"])
  expect argrules.generate<Write>() fails Refusal { record: "Write", problems }
}

data Owners {
  a: Box<Int>,
  b: Frozen<u8>,
  c: Text,
  d: Path,
  e: List<u8>,
  f: Deque<u8>,
  g: Set<u8>,
  h: Map<u8, Text>,
}

test "an owner of memory is a pointer, even past the last register" {
  problems = pointers(["a", "b", "c", "d", "e", "f", "g", "h"])
  expect argrules.generate<Owners>() fails Refusal { record: "Owners", problems }
}

type Small = u8 where it < 8
type Name = distinct Text

data Disguised {
  a: Text where it.size < 9,
  b: Name,
  c: Str?,
  d: Box<Small>,
  e: read Small,
  f: List<Str>,
} where f.size <= 2

test "a range, a new name or an optional doesn't hide a pointer" {
  problems = pointers(["a", "b", "c", "d", "e", "f"])
  expect argrules.generate<Disguised>() fails Refusal { record: "Disguised", problems }
}

data Vector { base: [u8] }
data Nested { a: Vector, b: [Str; 2], c: fn(Int) -> Int }

test "a pointer inside another value is refused with that value" {
  problems: List<argrules.Problem> = ["a", "b", "c"].map(name => :field(name, :not_an_integer))
  expect argrules.generate<Nested>() fails Refusal { record: "Nested", problems }
}

type Target = descriptor(Int) | path(Str)

data Unlisted { a: Literal, b: Url, c: Heap<Int>, d: Target, e: (Str, Int) }

test "a pointer type that README.md doesn't list is still refused by name" {
  problems: List<argrules.Problem> =
    ["a", "b", "c", "d", "e"].map(name => :field(name, :not_an_integer))
  expect argrules.generate<Unlisted>() fails Refusal { record: "Unlisted", problems }
}

type Mode = fast | slow
type Price = Decimal(2)

data Point { x: Int, y: Int }
data Odd { a: F64, b: i128, c: Point, d: Mode, e: Price where it < 3, f: [u8; 4], g: Int?, h: Char }

test "a field that isn't an integer of at most 64 bits is refused" {
  problems: List<argrules.Problem> =
    ["a", "b", "c", "d", "e", "f", "g", "h"].map(name => :field(name, :not_an_integer))
  expect argrules.generate<Odd>() fails Refusal { record: "Odd", problems }
}

type Aligned = u64 where it % 8 == 0

data Copy { start: Aligned where it < 64, end: u64, step: Int where it > 0 and it != 3 }
  where start < end

test "a rule that isn't a range is refused, and not dropped" {
  expect argrules.generate<Copy>() fails Refusal {
    record: "Copy",
    problems: [
      :field("start", :not_a_range("it % 8 == 0")),
      :field("step", :not_a_range("it > 0 and it != 3")),
      :record_rule("start < end"),
    ],
  }
}

data Eight { a: u8, b: u8, c: u8, d: u8, e: u8, f: u8, g: u8, h: Int }

test "each field after the sixth is refused" {
  expect argrules.generate<Eight>() fails Refusal {
    record: "Eight",
    problems: [:field("g", :no_register), :field("h", :no_register)],
  }
}

data Crowded { z: F64, y: Str, x: u8, w: u8, v: u8, u: u8, t: u8, s: Str, r: u8 }
  where w < x, x < 9, v < u

test "the fields come in their order with one reason each, and then the record's rules in theirs" {
  expect argrules.generate<Crowded>() fails Refusal {
    record: "Crowded",
    problems: [
      :field("z", :not_an_integer),
      :field("y", :pointer),
      :field("t", :no_register),
      :field("s", :pointer),
      :field("r", :no_register),
      :record_rule("w < x"),
      :record_rule("v < u"),
    ],
  }
}

type Eighteen =
  (Str, Str, Str, Str, Str, Str, Str, Str, Str, Str, Str, Str, Str, Str, Str, Str, Str, Str)

test "a long list of pointers is named to its end" {
  names = List.filled_by(18, at => "{at}")
  problems: List<argrules.Problem> = names.map(name => :field(name, :pointer))
  expect argrules.generate<Eighteen>() fails Refusal { problems, .. }
}

test "a tuple's fields are named by position" {
  expect argrules.generate<(u8, F64)>() fails Refusal {
    problems: [:field("1", :not_an_integer)],
    ..,
  }
}

test "a tuple has no name of its own, so its refusal says what it is" {
  _ = argrules.generate<(u8, F64)>() catch refusal {
    expect "{refusal}" == "can't filter a tuple: 1 isn't an integer that fits in a register"
    expect refusal.record == "a tuple"
    return
  }

  panic("the tuple wasn't refused")
}

data Everything { a: Str, b: F32, c: Aligned, d: u8, e: u8, f: u8, g: u8 } where d < e

test "the message gives every problem at once" {
  _ = argrules.generate<Everything>() catch refusal {
    expect "{refusal}"
      == "can't filter Everything: "
        + "a is a pointer, a slice or a borrow, which a filter can't follow; "
        + "b isn't an integer that fits in a register; "
        + "c has the rule `it % 8 == 0`, which isn't a constant range; "
        + "g comes after the last of the 6 registers; "
        + "the rule `d < e` isn't a constant range on one field"
    return
  }

  panic("Everything wasn't refused")
}
