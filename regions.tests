import ./ranges { Range }
import ./sample_ranges { any_i8, any_int, any_u32, any_u64, any_u8 }
import ./shapes { Slot }

fn field(base: Range, low: i128, high: i128) -> Slot {
  range = Range { is_signed: base.is_signed, low, high }
  Slot { name: "field", words: Words { base, range } }
}

fn unranged(base: Range) -> Slot { field(base, base.low, base.high) }

fn covers(effect: Effect, wide: [Slot], narrow: [Slot]) -> Bool {
  Region(Shape { name: "Wide", slots: wide }, effect)
    .covers(Region(Shape { name: "Narrow", slots: narrow }, effect))
}

test "a signed field may cover an unsigned one, or the other way round" {
  expect covers(:allows, [field(any_int, -1, 9)], [field(any_u8, 0, 9)])
  expect not covers(:allows, [field(any_u8, 0, 9)], [field(any_int, -1, 9)])
  expect covers(:allows, [field(any_u64, 1 << 63, any_u64.high)], [field(any_int, -9, -1)])
  expect covers(:allows, [field(any_int, any_int.low, -1)], [field(any_u64, 1 << 63, any_u64.high)])
  expect not covers(:allows, [field(any_u64, 0, any_u64.high - 1)], [field(any_int, -2, 0)])
}

test "a register past the last field may hold anything" {
  effect = each(Effect.all)
  whole = unranged(each(any_int, any_u64))
  expect covers(effect, [], [whole]) and covers(effect, [whole], [])
  expect covers(effect, [], [field(any_u8, 1, 2)])
  expect not covers(effect, [field(any_u8, 1, 2)], [])
}

test "each of the six registers has to be covered" {
  effect = each(Effect.all)
  narrow = List.filled(6, field(any_u8, 1, 2))
  var wide = List.filled(6, field(any_u8, 0, 3))
  expect covers(effect, wide, narrow)
  wide[each(0..6)] = field(any_u8, 2, 3)
  expect not covers(effect, wide, narrow)
}

test "what's outside a ban's type has to be covered too" {
  expect not covers(:forbids, [field(any_u64, 0, 9)], [field(any_u32, 5, 5)])
  expect covers(:forbids, [field(any_u32, 5, 5)], [field(any_u64, 5, 5)])
  expect covers(:forbids, [field(any_u8, 5, 5)], [field(any_u32, 256, 999)])
  expect covers(:forbids, [field(any_u8, 250, 255)], [field(any_u32, 250, 999)])
  expect covers(:forbids, [unranged(any_u8)], [])
  expect not covers(:allows, [unranged(any_u8)], [])
}

test "an empty range is covered in its own register, and the others are still compared" {
  nothing = field(any_u8, 1, 0)
  expect covers(:allows, [field(any_u8, 5, 5)], [nothing])
  expect not covers(:allows, [field(any_u8, 5, 5)], [field(any_u8, 6, 6), nothing])
}

// The plain version, which asks about one word.
fn fits(effect: Effect, slot: Slot, word: u64) -> Bool {
  Words { base, range } = slot.words
  value = if base.is_signed { i128(Int.wrap(word)) } else { i128(word) }
  range.low <= value <= range.high or (effect is :forbids and not (base.low <= value <= base.high))
}

test "covering agrees with trying every word at or beside a bound" {
  effect = each(Effect.all)
  bases = [any_int, any_u64, any_i8, any_u8]
  bounds = bases.flat_map(base => [base.low, base.low + 1, base.high - 1, base.high])
  words = bounds.flat_map(bound => [bound - 1, bound, bound + 1]).map(value => u64.wrap(value))
  slots = bases.flat_map(base => {
    own = Set.of(bounds.filter(bound => base.low <= bound <= base.high)).keys()
    own.flat_map(low => own.map(high => field(base, low, high)))
  })

  for wide in slots {
    for narrow in slots {
      expected = words.all(word => fits(effect, wide, word) or not fits(effect, narrow, word))
      expect covers(effect, [wide], [narrow]) == expected
    }
  }
}
