// Turns ranges of 64-bit values into comparisons on their halves.

import ./machine {
  Comparison, Half, Label, Program, Register, Registers, Relation, adds_jumps, final_reject,
  register_count, rejects_only_last, verdict, verdict_from,
}

// The values that one register may hold, from low to high inclusive. It's empty if low > high.
internal data Range { is_signed: Bool, low: i128, high: i128 }
  where low >= smallest(is_signed), high <= largest(is_signed)

fn smallest(is_signed: Bool) -> i128 {
  if is_signed { Int.min_value() } else { 0 }
}

fn largest(is_signed: Bool) -> i128 {
  if is_signed { i128(Int.max_value()) } else { i128(u64.max_value()) }
}

internal fn Range.contains(self, word: u64) -> Bool {
  claim result == @contains_spec(word)

  value = if @is_signed { i128(Int.wrap(word)) } else { i128(word) }
  @low <= value <= @high
}

// Leaves only the values that are at least the bound, or above it if it's open.
internal fn Range.raise_low(edit self, bound: i128, is_open: Bool) {
  claim @is_signed == old @is_signed
  claim every value: i128 {
    @has(value) == ((old self).has(value) and if is_open { value > bound } else { value >= bound })
  }

  // No value is above `high`, so a bound past it leaves none either way, and `min` can't change the
  // outcome. It keeps the sum from overflowing.
  @low = max(@low, if is_open { min(bound, @high) + 1 } else { bound })
}

// Leaves only the values that are at most the bound, or below it if it's open.
internal fn Range.lower_high(edit self, bound: i128, is_open: Bool) {
  claim @is_signed == old @is_signed
  claim every value: i128 {
    @has(value) == ((old self).has(value) and if is_open { value < bound } else { value <= bound })
  }

  @high = min(@high, if is_open { max(bound, @low) - 1 } else { bound })
}

// Returns the filter for these ranges. The first is for register 0, the next for 1, and so on.
internal fn translate(ranges: [Range]) -> Program {
  require ranges.size <= register_count

  claim every registers: Registers {
    result.accepts(registers) == every at, range in ranges { range.contains_spec(registers[at]) }
  }

  claim rejects_only_last(result.instructions)
  claim result.instructions.size <= 2 + 6 * ranges.size
  claim never panics
  claim terminates

  var program = Program.accept_all()
  for register, range in reverse ranges {
    // The program so far enforces the ranges of the later registers.
    invariant every registers: Registers {
      verdict(program.instructions, registers)
        == every at in register..ranges.size { ranges[at].contains_spec(registers[at]) }
    }

    enforce_range(edit program, register, range)
  }

  program
}

fn enforce_range(edit program: Program, register: Register, range: Range) {
  claim every registers: Registers {
    verdict(program.instructions, registers)
      == (verdict(old program.instructions, registers) and range.contains_spec(registers[register]))
  }

  if range.low > range.high {
    program = Program.reject_all()
    return
  }

  jump_if_outside(edit program, register, range, final_reject)
}

// Makes the program start by rejecting a value of the base type that isn't within the range. A
// register that's outside the base type goes on, as one within the range does.
internal fn enforce_within_base(
  edit program: Program,
  register: Register,
  range: Range,
  base: Range,
) {
  claim adds_jumps(old program.instructions, program.instructions, at_most: 12)
  claim every registers: Registers {
    verdict(program.instructions, registers)
      == (verdict(old program.instructions, registers)
        and (range.contains_spec(registers[register])
          or not base.contains_spec(registers[register])))
  }

  if range == base { return }
  next_field = program.start()
  jump_if_outside(edit program, register, range, final_reject)
  jump_if_outside(edit program, register, base, next_field)
}

// Makes the program start by jumping to the target if the register isn't within the range.
fn jump_if_outside(edit program: Program, register: Register, range: Range, target: Label) {
  require target <= program.instructions.size

  claim adds_jumps(old program.instructions, program.instructions, at_most: 6)
  claim every registers: Registers {
    verdict(program.instructions, registers)
      == if range.contains_spec(registers[register]) {
        verdict(old program.instructions, registers)
      } else {
        verdict_from(target, old program.instructions, registers)
      }
  }

  // The machine has no jump without a comparison, and an empty range's bounds may not fit in a
  // register. So 1 to 0 stands for it.
  (low, high) = if range.low > range.high { (i128(1), i128(0)) } else { (range.low, range.high) }

  // Read as unsigned, a negative value is above every signed bound. So a range that has no negative
  // values can be compared that way, which saves a comparison if it starts at 0.
  is_signed = low < 0
  jump_if_beyond(edit program, register, is_signed, :upper, u64.wrap(high), target)
  jump_if_beyond(edit program, register, is_signed, :lower, u64.wrap(low), target)
}

table Side | outside: Relation | signed_outside: Relation | inside: Relation
    | signed_inside: Relation {
  lower | :below | :signed_below | :above | :signed_above
  upper | :above | :signed_above | :below | :signed_below
}

// The high halves decide unless they're equal, and then the low halves do. A low half has no sign.
fn jump_if_beyond(
  edit program: Program,
  register: Register,
  is_signed: Bool,
  side: Side,
  bound: u64,
  target: Label,
) {
  require target <= program.instructions.size

  claim adds_jumps(old program.instructions, program.instructions, at_most: 3)
  claim every registers: Registers {
    verdict(program.instructions, registers)
      == if side.excludes(value_of(registers[register], is_signed), value_of(bound, is_signed)) {
        verdict_from(target, old program.instructions, registers)
      } else {
        verdict(old program.instructions, registers)
      }
  }

  (outside, inside) = if is_signed {
    (side.signed_outside, side.signed_inside)
  } else {
    (side.outside, side.inside)
  }

  high_outside = compare(register, :high, outside, bound)
  high_inside = compare(register, :high, inside, bound)
  low_outside = compare(register, :low, side.outside, bound)

  if can_hold(low_outside) {
    if can_hold(high_inside) {
      program.jump_if_unless(low_outside, high_inside, target)
    } else {
      program.jump_if(low_outside, target)
    }
  }

  if can_hold(high_outside) { program.jump_if(high_outside, target) }
}

fn compare(register: Register, half: Half, relation: Relation, bound: u64) -> Comparison {
  Comparison { register, half, relation, constant: half.of(bound) }
}

// A comparison such as "below 0" never holds, so it needs no instruction.
fn can_hold(comparison: Comparison) -> Bool {
  comparison.constant != match comparison.relation {
    :below => 0
    :above => 0xffff_ffff
    :signed_below => 0x8000_0000
    :signed_above => 0x7fff_ffff
  }
}

spec fn Side.excludes(self, value: Int, bound: Int) -> Bool {
  match self {
    :lower => value < bound
    :upper => value > bound
  }
}

// What a range means, in whole numbers and with no mention of halves.
internal spec fn Range.contains_spec(self, word: u64) -> Bool { @has(value_of(word, @is_signed)) }

internal spec fn Range.has(self, value: Int) -> Bool { @low <= value <= @high }

internal spec fn value_of(word: u64, is_signed: Bool) -> Int {
  if is_signed and word >= 1 << 63 { word - (1 << 64) } else { word }
}
