// Compares each filter with the language itself: a call should be accepted exactly when its
// arguments could be used to build the record. Building runs the real `where` conditions, so it
// doesn't depend on how they're reported as ranges.

import argrules
import argrules/machine { Program, Registers }

trait FromRegister: Owned builds { from_register(word: u64) -> Self? }

Int is FromRegister {
  fn from_register(word: u64) -> Int? { Int.wrap(word) }
}

i32 is FromRegister {
  fn from_register(word: u64) -> i32? { i32.of(Int.wrap(word)) }
}

i8 is FromRegister {
  fn from_register(word: u64) -> i8? { i8.of(Int.wrap(word)) }
}

u64 is FromRegister {
  fn from_register(word: u64) -> u64? { word }
}

u32 is FromRegister {
  fn from_register(word: u64) -> u32? { u32.of(word) }
}

u8 is FromRegister {
  fn from_register(word: u64) -> u8? { u8.of(word) }
}

every wrapper of FromRegister is FromRegister {
  fn from_register(word: u64) -> Self? {
    Self { for _part<F> => try F.from_register(word) } catch _ { return none }
  }
}

fn build<R: record of FromRegister>(registers: Registers) -> R? {
  R { for part<F> => try F.from_register(registers[part.index]) } catch _ { return none }
}

// The words within two of every bound in this file, and of each edge of a half or a type.
fn telling_words() -> List<u64> {
  edges: List<i128> = [
    -4096, -128, 0, 3, 7, 12, 16, 127, 255, 1024, 0xffff_ffff_ffff_fff0, 0x5_0000_0009,
  ]
  powers: List<i128> = [1 << 31, 1 << 32, 1 << 53, 1 << 63]
  (edges + powers)
    .flat_map(edge => [edge, -edge])
    .flat_map(edge => [-2, -1, 0, 1, 2].map(step => u64.wrap(edge + step)))
}

// Starts from a call that's allowed, and tries each word in each register.
fn expect_agreement<R: record of FromRegister>(filter: Program, allowed: Registers, extra: u64) {
  expect build<R>(allowed) is not none
  for at in 0..6 {
    for word in telling_words() + [extra] {
      var registers = copy allowed
      registers[at] = word
      expect filter.accepts(registers) == (build<R>(registers) is not none)
    }
  }
}

const page_size = 4096
const top: u64 = 0xffff_ffff_ffff_fff0

data Spellings {
  reversed: Int where 7 >= it > -page_size,
  repeated: Int where it <= 7 and it < 7 and it > -3 and it >= -128,
  computed: i32 where -7 / 2 <= it <= (4 | 2 | 1),
  exact: u64 where it == (5 << 32) + 9,
  converted: u8 where Int(3) < it < min(12, 16),
  named: u64 where it < top,
}

test "each way to write a bound means what the language says" (word: u64) {
  allowed: Registers = [0, 0, 0, 0x5_0000_0009, 7, 0]
  expect_agreement<Spellings>(argrules.generate<Spellings>(), allowed, word)
}

data Edges {
  across_halves: Int where -(1 << 32) < it <= 1 << 32,
  within_a_half: Int where -(1 << 31) <= it < 1 << 31,
  beyond_floats: u64 where it <= (1 << 53) + 1,
  upper: u64 where it >= 0x8000_0000_0000_0000,
  across_the_sign: u64 where 0x7fff_ffff_ffff_fffe < it <= 0x8000_0000_0000_0001,
  all_but_the_ends: Int where -(1 << 63) < it < (1 << 63) - 1,
}

test "a bound at an edge of a half or of 64 bits means what the language says" (word: u64) {
  allowed: Registers = [0, 0, 0, 1 << 63, 1 << 63, 0]
  expect_agreement<Edges>(argrules.generate<Edges>(), allowed, word)
}

type Hex = u8 where it < 16
type Descriptor = distinct Int where 0 <= it < 1024

data Layers { a: Hex where it > 3, ab: Descriptor, b: i8, c: u32, d: u64, e: Int }
  where a <= 12, ab >= 3, @b < 7, @c > 0, 1 <= d <= top, e > -3 and e < 3, b >= -12

test "ranges on the type, the field and the record mean what the language says" (word: u64) {
  expect_agreement<Layers>(argrules.generate<Layers>(), [7, 7, 0, 7, 7, 0], word)
}

// In each of these, a different condition is the tightest.
type First = Int where it < 3, it < 7, it < 12
type Middle = Int where it < 7, it < 3, it < 12
type Last = distinct Int where it < 12, it < 7, it < 3

test "every condition of a type counts, wherever it comes" (word: u64) {
  filter = argrules.generate<(First, Middle, Last)>()
  expect_agreement<(First, Middle, Last)>(filter, [0; 6], word)
}

test "a tuple's ranges mean what the language says" (word: u64) {
  filter = argrules.generate<(Hex, Int, Descriptor)>()
  expect_agreement<(Hex, Int, Descriptor)>(filter, [0; 6], word)
}
