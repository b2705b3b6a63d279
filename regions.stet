// Which arguments fit a shape, in a form that can be compared with another shape's.

import ./machine { Register, register_count }
import ./shapes { Effect, Shape }
import ./words { Words, every_word, whole_register }

internal type Region { registers: [Words; register_count] }

internal fn Region.new(shape: Shape, effect: Effect) -> Region {
  claim result.is_region_of(shape, effect)

  var registers = [every_word; register_count]
  for register, slot in shape.slots {
    registers[register] = match effect {
      :allows => Words { base: whole_register, range: slot.words.range }
      :forbids => slot.words
    }
  }

  Region { registers }
}

// Whether, in each register, every word that fits `other` fits this too.
internal fn Region.covers(self, other: Region) -> Bool {
  claim result == @covers_spec(other)

  for register, words in @registers {
    if not words.covers(other.registers[register]) { return false }
  }

  true
}

// Whether one region makes another needless. Of those that cover each other, the first is kept.
internal fn makes_needless(regions: [Region], one: Int, other: Int) -> Bool {
  proved require 0 <= one < regions.size, 0 <= other < regions.size

  claim result == makes_needless_spec(regions, one, other)

  one != other
    and regions[one].covers(regions[other])
    and (one < other or not regions[other].covers(regions[one]))
}

// A number that's close for regions that are similar in this register. It only affects the speed.
internal fn Region.rank(self, register: Register) -> Int {
  range = @registers[register].range

  // A plain sum would be the same for all the ranges around one middle.
  Int.wrap(range.low) +% 2 *% Int.wrap(range.high)
}

// Makes this cover `other` too. It may then cover words that neither did.
internal fn Region.widen(edit self, other: Region) {
  claim @covers_spec(old self) and @covers_spec(other)

  for register in 0..register_count {
    @registers[register] = @registers[register].widened(other.registers[register])
  }
}

internal spec fn Region.register_fits_spec(self, register: Register, word: u64) -> Bool {
  @registers[register].contains_spec(word)
}

internal spec fn Region.covers_spec(self, other: Region) -> Bool {
  every register: Register, word: u64 {
    if other.register_fits_spec(register, word) { @register_fits_spec(register, word) }
  }
}

internal spec fn Region.is_region_of(self, shape: Shape, effect: Effect) -> Bool {
  every register: Register, word: u64 {
    @register_fits_spec(register, word) == shape.register_fits_spec(effect, register, word)
  }
}

internal spec fn is_needless_spec(regions: [Region], at: Int) -> Bool {
  any other in 0..regions.size { makes_needless_spec(regions, other, at) }
}

internal spec fn makes_needless_spec(regions: [Region], one: Int, other: Int) -> Bool {
  0 <= one < regions.size
    and 0 <= other < regions.size
    and regions[one].covers_spec(regions[other])
    and (one < other or not regions[other].covers_spec(regions[one]))
}
