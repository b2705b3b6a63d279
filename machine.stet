// The filter machine. It reads one 32-bit half of a register at a time, and only jumps forward.

pub module

must only panic explicitly

pub const register_count = 6

pub type Register = Int where 0 <= it < register_count

// A call's arguments. A negative one is in two's complement, as `u64.wrap(-1)` gives it.
pub type Registers = [u64; register_count]

pub type Half = high | low

// The signed relations read both sides as two's complement.
pub type Relation = below | above | signed_below | signed_above

pub data Comparison { register: Register, half: Half, relation: Relation, constant: u32 }

// A jump skips that many instructions if its comparison holds. Otherwise the next one runs.
pub type Instruction = jump_if(Comparison, skip: Size) | accept | reject

pub type Program { pub readonly instructions: List<Instruction> }
  // Every jump lands on an instruction, and no run can step past the last one.
  claim stays_inside(@instructions)

pub fn Half.of(self, word: u64) -> u32 {
  claim result == if self is :high { word / (1 << 32) } else { word % (1 << 32) }

  match self {
    :high => u32(word >> 32)
    :low => u32.wrap(word)
  }
}

pub fn Comparison.holds(self, registers: Registers) -> Bool {
  spec half = @half.of(registers[@register])

  claim result == match @relation {
    :below => half < @constant
    :above => half > @constant
    :signed_below => signed_value(half) < signed_value(@constant)
    :signed_above => signed_value(half) > signed_value(@constant)
  }

  bits = @half.of(registers[@register])
  match @relation {
    :below => bits < @constant
    :above => bits > @constant
    :signed_below => i32.wrap(bits) < i32.wrap(@constant)
    :signed_above => i32.wrap(bits) > i32.wrap(@constant)
  }
}

// Runs the program on a call's arguments.
pub fn Program.accepts(self, registers: Registers) -> Bool {
  claim result == verdict(@instructions, registers)
  claim never panics
  claim terminates

  var at = 0
  loop {
    // What's left to run gives the same answer as the whole program.
    invariant verdict(@instructions[at..], registers) == verdict(@instructions, registers)
    decreases @instructions.size - at

    match @instructions[at] {
      :accept => return true
      :reject => return false
      :jump_if(comparison, skip) => at += if comparison.holds(registers) { skip + 1 } else { 1 }
    }
  }
}

Comparison is Shown {
  fn text(self) -> Text {
    operand = "r{@register}.{@half.name}"
    match @relation {
      :below => "{operand} < 0x{@constant.hex(8)}"
      :above => "{operand} > 0x{@constant.hex(8)}"
      :signed_below => "signed {operand} < {i32.wrap(@constant)}"
      :signed_above => "signed {operand} > {i32.wrap(@constant)}"
    }
  }
}

// A listing, with one numbered instruction on each line.
Program is Shown {
  fn text(self) -> Text {
    var lines = List<Text>()
    for at, instruction in @instructions {
      lines.push(match instruction {
        :jump_if(comparison, skip) => "{at}: if {comparison} jump to {at + 1 + skip}"
        :accept => "{at}: accept"
        :reject => "{at}: reject"
      })
    }

    lines.join("\n")
  }
}

// A program is built from its end, so each jump's target is there before the jump is.

internal fn Program.accept_all() -> Program {
  claim every registers: Registers { verdict(result.instructions, registers) }

  Program { instructions: [:accept, :reject] }
}

internal fn Program.reject_all() -> Program {
  claim every registers: Registers { not verdict(result.instructions, registers) }

  Program { instructions: [:reject] }
}

// An instruction's position, counted from the end, so that it stays the same as the program grows.
internal type Label = Size where it >= 1

internal const final_reject: Label = 1

internal fn Program.start(self) -> Label { @instructions.size }

// Makes the program start by jumping to the target if the comparison holds.
internal fn Program.jump_if(edit self, comparison: Comparison, target: Label) {
  require target <= @instructions.size

  claim adds_jumps(old @instructions, @instructions, at_most: 1)
  claim every registers: Registers {
    verdict(@instructions, registers)
      == if comparison.holds(registers) {
        verdict_from(target, old @instructions, registers)
      } else {
        verdict(old @instructions, registers)
      }
  }

  @instructions.insert(0, :jump_if(comparison, skip: @instructions.size - target))
}

// The same, but it doesn't jump if the exception holds.
internal fn Program.jump_if_unless(
  edit self,
  comparison: Comparison,
  exception: Comparison,
  target: Label,
) {
  require target <= @instructions.size

  claim adds_jumps(old @instructions, @instructions, at_most: 2)
  claim every registers: Registers {
    verdict(@instructions, registers)
      == if comparison.holds(registers) and not exception.holds(registers) {
        verdict_from(target, old @instructions, registers)
      } else {
        verdict(old @instructions, registers)
      }
  }

  @instructions.insert(0, :jump_if(comparison, skip: @instructions.size - target))
  @instructions.insert(0, :jump_if(exception, skip: 1))
}

// Makes the program try `other` on the calls that it rejects. `other` starts in the place of the
// only `reject`, so no jump has to change.
internal fn Program.or_else(edit self, other: Program) {
  proved require rejects_only_last(@instructions)

  claim @instructions == (old @instructions)[..old @instructions.size - 1] + other.instructions
  claim if rejects_only_last(other.instructions) { rejects_only_last(@instructions) }
  claim every registers: Registers {
    verdict(@instructions, registers)
      == (verdict(old @instructions, registers) or verdict(other.instructions, registers))
  } by {
    falls_through(old @instructions, other.instructions, registers)
  }

  @instructions.truncate(@instructions.size - 1)
  @instructions.extend(other.instructions)
}

// Returns a program that rejects the calls that `ban` accepts, and runs this one on the rest.
internal fn Program.unless(self, ban: Program) -> Program {
  proved require rejects_only_last(ban.instructions)

  claim result.instructions.size == ban.instructions.size - 1 + @instructions.size
  claim result.instructions
    == ban.instructions[..ban.instructions.size - 1].map(reject_for_accept) + @instructions
  claim if ban.instructions.size == 1 { result.instructions == @instructions }
  claim every registers: Registers {
    verdict(result.instructions, registers)
      == (verdict(@instructions, registers) and not verdict(ban.instructions, registers))
  } by {
    bans_then_falls_through(ban.instructions, @instructions, registers)
  }

  checks = ban.instructions[..ban.instructions.size - 1]
  Program { instructions: checks.map(reject_for_accept) + @instructions }
}

internal fn reject_for_accept(instruction: Instruction) -> Instruction {
  if instruction is :accept { :reject } else { instruction }
}

// Whether the machine accepts a call, if it starts at the first of these instructions.
pub spec fn verdict(code: [Instruction], registers: Registers) -> Bool {
  decreases code.size

  first = code.first() else return false
  match first {
    :accept => true
    :reject => false
    :jump_if(comparison, skip) => {
      next = if comparison.holds(registers) { skip + 1 } else { 1 }
      next < code.size and verdict(code[next..], registers)
    }
  }
}

// The same, if it starts at a label.
internal spec fn verdict_from(label: Int, code: [Instruction], registers: Registers) -> Bool {
  0 <= label <= code.size and verdict(code[code.size - label..], registers)
}

// Whether `after` is a few jumps and then `before`, so that every label keeps its meaning.
internal spec fn adds_jumps(before: [Instruction], after: [Instruction], at_most: Int) -> Bool {
  added = after.size - before.size
  0 <= added <= at_most
    and after[added..] == before
    and every at in 0..added { after[at] is :jump_if(_, _) }
}

internal spec fn rejects_only_last(code: [Instruction]) -> Bool {
  every at in 0..code.size - 1 { code[at] is not :reject }
}

pub spec fn stays_inside(code: [Instruction]) -> Bool {
  code.size > 0 and code[code.size - 1] is :reject and every at, instruction in code {
    if instruction is :jump_if(_, skip) { at + 1 + skip < code.size }
  }
}

pub spec fn signed_value(bits: u32) -> Int {
  if bits >= 1 << 31 { bits - (1 << 32) } else { bits }
}

// Both lemmas follow one run of the first part. A jump to its `reject` now lands on `rest`.
proof fn falls_through(code: [Instruction], rest: [Instruction], registers: Registers) {
  require stays_inside(code), rejects_only_last(code), rest.size > 0
  decreases code.size

  claim verdict(code[..code.size - 1] + rest, registers)
    == (verdict(code, registers) or verdict(rest, registers))

  if code[0] is :jump_if(comparison, skip) {
    next = if comparison.holds(registers) { skip + 1 } else { 1 }
    falls_through(code[next..], rest, registers)
  }
}

proof fn bans_then_falls_through(ban: [Instruction], rest: [Instruction], registers: Registers) {
  require stays_inside(ban), rejects_only_last(ban), rest.size > 0
  decreases ban.size

  claim verdict(ban[..ban.size - 1].map(reject_for_accept) + rest, registers)
    == (verdict(rest, registers) and not verdict(ban, registers))

  if ban[0] is :jump_if(comparison, skip) {
    next = if comparison.holds(registers) { skip + 1 } else { 1 }
    bans_then_falls_through(ban[next..], rest, registers)
  }
}
