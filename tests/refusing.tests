// Records that get no filter.

import argrules { Refusal }

type Mode = fast | slow
type Price = Decimal(2)

data Point { x: Int, y: Int }
data Odd { a: F64, b: i128, c: Point, d: Mode, e: Price where it < 3, f: [u8; 4], g: Int?, h: Char }

test "a field that isn't an integer of at most 64 bits is refused" {
  problems: List<argrules.Problem> =
    ["a", "b", "c", "d", "e", "f", "g", "h"].map(name => :field(name, :not_an_integer))
  expect argrules.generate<Odd>() fails Refusal { record: "Odd", problems }
}

type Aligned = u64 where it % 8 == 0

data Copy { start: Aligned where it < 64, end: u64, step: Int where it > 0 and it != 3 }
  where start < end

test "a rule that isn't a range is refused, and not dropped" {
  expect argrules.generate<Copy>() fails Refusal {
    record: "Copy",
    problems: [
      :field("start", :not_a_range("it % 8 == 0")),
      :field("step", :not_a_range("it > 0 and it != 3")),
      :record_rule("start < end"),
    ],
  }
}

data Eight { a: u8, b: u8, c: u8, d: u8, e: u8, f: u8, g: u8, h: Int }

test "each field after the sixth is refused" {
  expect argrules.generate<Eight>() fails Refusal {
    record: "Eight",
    problems: [:field("g", :no_register), :field("h", :no_register)],
  }
}

test "a tuple's fields are named by position" {
  expect argrules.generate<(u8, F64)>() fails Refusal {
    problems: [:field("1", :not_an_integer)],
    ..,
  }
}
