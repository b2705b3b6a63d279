// Filters for records, as a user of the package would write them.

import argrules
import argrules/machine { Registers }
import ./helpers { registers_for, spans }
import ./samples { Anything, One }

data Seek { flags: u64 where it <= 7, offset: Int where it >= -4096, cookie: u64 }

test "a call is accepted exactly when each field is in range" (registers: Registers) {
  is_allowed = registers[0] <= 7 and Int.wrap(registers[1]) >= -4096
  expect argrules.generate<Seek>().accepts(registers) == is_allowed
}

test "the flags and the offset stop at their bounds" {
  seek = argrules.generate<Seek>()
  expect seek.accepts([7, u64.wrap(-4096), 0, 0, 0, 0])
  expect not seek.accepts([8, 0, 0, 0, 0, 0])
  expect not seek.accepts([0x1_0000_0000, 0, 0, 0, 0, 0])
  expect not seek.accepts([0, u64.wrap(-4097), 0, 0, 0, 0])
}

data Unranged { a: Int, b: u64 }

test "fields with no range, and registers with no field, take every value" (registers: Registers) {
  expect argrules.generate<Unranged>().accepts(registers)
  expect argrules.generate<Anything>().accepts(registers)
}

test "a narrow type takes all of its own values, and no others" {
  expect spans(argrules.generate<One<u8>>(), 0, 255)
  expect spans(argrules.generate<One<u16>>(), 0, 65_535)
  expect spans(argrules.generate<One<u32>>(), 0, 4_294_967_295)
  expect spans(argrules.generate<One<i8>>(), -128, 127)
  expect spans(argrules.generate<One<i16>>(), -32_768, 32_767)
  expect spans(argrules.generate<One<i32>>(), -2_147_483_648, 2_147_483_647)
  expect spans(argrules.generate<One<Bool>>(), 0, 1)
  expect not argrules.generate<One<i32>>().accepts(registers_for([0xffff_ffff]))
}

const page_size = 4096

type Open = Int where -page_size < it < page_size * 2
type Exactly = Int where it == -3
type WiderThanItsType = u8 where -5 < it <= 300
type Hex = u8 where it < 16
type HighHex = Hex where it >= 10, it <= 99
type Descriptor = distinct Int where 0 <= it < 1024

test "every way to declare a range gives its exact ends" {
  expect spans(argrules.generate<One<Open>>(), -4095, 8191)
  expect spans(argrules.generate<One<Exactly>>(), -3, -3)
  expect spans(argrules.generate<One<WiderThanItsType>>(), 0, 255)
  expect spans(argrules.generate<One<HighHex>>(), 10, 15)
  expect spans(argrules.generate<One<Descriptor>>(), 0, 1023)
  expect spans(argrules.generate<One<Size>>(), 0, 1 << 56)
}

type HighClosed = u64 where 0x8000_0000_0000_0000 <= it <= 0xffff_ffff_ffff_fffe
type HighOpen = u64 where 0x8000_0000_0000_0000 < it < 0xffff_ffff_ffff_fffe
type ToTheTop = u64 where 1 <= it < 1 << 64
type FromTheBottom = Int where -(1 << 63) <= it < 0

test "a bound at the edge of 64 bits is exact, even if no Int can hold it" {
  top = i128(1) << 63
  expect spans(argrules.generate<One<HighClosed>>(), top, 2 * top - 2)
  expect spans(argrules.generate<One<HighOpen>>(), top + 1, 2 * top - 3)
  expect spans(argrules.generate<One<ToTheTop>>(), 1, 2 * top - 1)
  expect spans(argrules.generate<One<FromTheBottom>>(), -top, -1)
}

type Backward = Int where 5 <= it <= 3
type Negative = u64 where it < 0
type PastTheTop = u64 where it > 0xffff_ffff_ffff_ffff

test "an empty range rejects every call" (registers: Registers) {
  expect not argrules.generate<One<Backward>>().accepts(registers)
  expect not argrules.generate<One<Negative>>().accepts(registers)
  expect not argrules.generate<One<PastTheTop>>().accepts(registers)
}

data Limited { value: Hex, other: Int } where value >= 2, other <= 0, value < 9

test "a range in the record's own where narrows just the field that it names" {
  program = argrules.generate<Limited>()
  expect spans(program, 2, 8)
  expect program.accepts([2, u64.wrap(-1), 0, 0, 0, 0])
  expect not program.accepts([2, 1, 0, 0, 0, 0])
}

data Six { a: u8, b: i8, c: Hex, d: Open, e: HighOpen, f: Exactly }

test "each of six fields goes with its own register" {
  program = argrules.generate<Six>()
  allowed: Registers = [255, u64.wrap(-128), 15, 8191, 0xffff_ffff_ffff_fffd, u64.wrap(-3)]
  expect program.accepts(allowed)

  var registers = copy allowed
  at = each(0..6)
  registers[at] = if at == 1 { registers[at] - 1 } else { registers[at] + 1 }
  expect not program.accepts(registers)
}
