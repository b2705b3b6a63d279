// The ways to write a range that Stet doesn't report as one, as README.md lists them. Each has to
// be refused, and what README.md says to write instead has to give the range that was meant.

import argrules { Refusal }
import ./helpers { spans }
import ./samples { One }

fn refused_for(rule: Str) -> List<argrules.Problem> { [:field("value", :not_a_range(rule))] }

data Unreported {
  a: Int where it is 0..=7,
  b: u64 where it < u64.max_value(),
  c: u64 where it < 5 and it < 1 << 63,
} where a < 3 and b < 9

test "a range that Stet doesn't report as one is refused, and not dropped" {
  expect argrules.generate<Unreported>() fails Refusal {
    record: "Unreported",
    problems: [
      :field("a", :not_a_range("it is 0..=7")),
      :field("b", :not_a_range("it < u64.max_value()")),
      :field("c", :not_a_range("it < 5 and it < 1 << 63")),
      :record_rule("a < 3 and b < 9"),
    ],
  }
}

type AboveEveryInt = u64 where it > 0x7fff_ffff_ffff_ffff
type BelowEveryInt = Int where it < -0x8000_0000_0000_0000
type UpperHalf = u64 where it >= 0x8000_0000_0000_0000

test "an open bound that steps just outside Int is refused, and the closed one works" {
  expect argrules.generate<One<AboveEveryInt>>() fails Refusal {
    problems: refused_for("it > 0x7fff_ffff_ffff_ffff"),
    ..,
  }

  expect argrules.generate<One<BelowEveryInt>>() fails Refusal {
    problems: refused_for("it < -0x8000_0000_0000_0000"),
    ..,
  }

  expect spans(argrules.generate<One<UpperHalf>>(), 1 << 63, (1 << 64) - 1)
}

const limit = 9

type Lim<n> = Int where 0 <= it < n
type BelowLimit = Int where 0 <= it < limit

data Sized<n> { value: Int } where value < n

test "a bound that's a type's parameter is refused, and a constant works" {
  expect argrules.generate<One<Lim<9>>>() fails Refusal { problems: refused_for("0 <= it < n"), .. }
  expect argrules.generate<Sized<9>>() fails Refusal { problems: [:record_rule("value < n")], .. }
  expect spans(argrules.generate<One<BelowLimit>>(), 0, 8)
}

const largest = u32.max_value()

data Unknown {
  a: u64 where it < largest,
  b: u8 where 'a' <= it <= 'z',
  c: u8 where it <= ~1,
  d: u8 where it < 255 +% 3,
  e: Bool where it == true,
  f: u64 where it > 5 and it > 1 << 63,
}

test "a bound that isn't a plain integer constant is refused, and so is a second one beyond Int" {
  expect argrules.generate<Unknown>() fails Refusal {
    record: "Unknown",
    problems: [
      :field("a", :not_a_range("it < largest")),
      :field("b", :not_a_range("'a' <= it <= 'z'")),
      :field("c", :not_a_range("it <= ~1")),
      :field("d", :not_a_range("it < 255 +% 3")),
      :field("e", :not_a_range("it == true")),
      :field("f", :not_a_range("it > 5 and it > 1 << 63")),
    ],
  }
}

fn is_small(value: Int) -> Bool { value < 3 }

data Indirect {
  a: u64 where it != 0,
  b: Int where not (it < 3),
  c: u8 where it + 1 < 5,
  d: u8 where Int(it) < 5,
  e: Int where is_small(it),
}

test "a rule that doesn't compare the value itself with a bound is refused" {
  expect argrules.generate<Indirect>() fails Refusal {
    record: "Indirect",
    problems: [
      :field("a", :not_a_range("it != 0")),
      :field("b", :not_a_range("not (it < 3)")),
      :field("c", :not_a_range("it + 1 < 5")),
      :field("d", :not_a_range("Int(it) < 5")),
      :field("e", :not_a_range("is_small(it)")),
    ],
  }
}

type BelowTheTop = u64 where it < 0xffff_ffff_ffff_ffff
type Letter = u8 where 97 <= it <= 122
type True = u8 where it == 1
type NotZero = u64 where it > 0

test "the plain spellings give the ranges that were meant" {
  expect spans(argrules.generate<One<BelowTheTop>>(), 0, (1 << 64) - 2)
  expect spans(argrules.generate<One<Letter>>(), 'a', 'z')
  expect spans(argrules.generate<One<True>>(), 1, 1)
  expect spans(argrules.generate<One<NotZero>>(), 1, (1 << 64) - 1)
}
