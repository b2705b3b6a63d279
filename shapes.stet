// A record that can be filtered, and which arguments fit it.

import ./machine {
  Instruction, Program, Register, Registers, register_count, reject_for_accept, rejects_only_last,
  verdict,
}
import ./ranges
import ./words { Words }

// One field. Any of its `words` fits it in a ban, and just `words.range` does in an allowed shape.
internal data Slot { name: Text, words: Words }

// The first slot is for register 0, the next for 1, and so on.
internal data Shape { name: Text, slots: List<Slot> } where slots.size <= register_count

internal type Effect = allows | forbids

// Returns the record's own filter.
internal fn Shape.filter(self) -> Program {
  claim every registers: Registers { result.accepts(registers) == @fits_spec(:allows, registers) }
  claim rejects_only_last(result.instructions)
  claim result.instructions.size <= 2 + 6 * @slots.size
  claim never panics
  claim terminates

  ranges.translate(@slots.map(slot => slot.words.range))
}

// Returns a program that accepts the arguments that fit this shape if it's forbidden. The
// kernel ignores the upper bits of a narrow argument, so a register that's outside its type may
// stand for any value.
fn Shape.ban_filter(self) -> Program {
  claim every registers: Registers { result.accepts(registers) == @fits_spec(:forbids, registers) }
  claim rejects_only_last(result.instructions)
  claim result.instructions.size <= 2 + 12 * @slots.size
  claim never panics
  claim terminates

  var program = Program.accept_all()
  for register, slot in reverse @slots {
    invariant every registers: Registers {
      verdict(program.instructions, registers)
        == every at in register..@slots.size { @slots[at].fits_spec(:forbids, registers[at]) }
    }

    // This shows that the function returns, which the claims about `Shape.part` need.
    invariant program.instructions.size <= 2 + 12 * (@slots.size - register)

    ranges.enforce_within_base(edit program, register, slot.words.range, slot.words.base)
  }

  program
}

// Returns the position of the first field that's out of range.
internal fn Shape.first_misfit(self, registers: Registers) -> Int? {
  claim (result is none) == @fits_spec(:allows, registers)
  claim if result is some(at) { @first_fails_at(at, registers) }

  for at, slot in @slots {
    if not slot.words.range.contains(registers[at]) { return at }
  }

  none
}

// Whether the arguments fit this shape if it's forbidden.
internal fn Shape.fits_ban(self, registers: Registers) -> Bool {
  claim result == @fits_spec(:forbids, registers)

  for at in 0..@slots.size {
    if not @slots[at].words.contains(registers[at]) { return false }
  }

  true
}

// Returns the program for one call. It tries each forbidden shape in turn, and then each allowed
// one.
internal fn program_for(allowed: [Shape], forbidden: [Shape]) -> Program {
  claim every registers: Registers {
    result.accepts(registers) == permits(allowed, forbidden, registers)
  }

  // A range takes at most six comparisons, and a ban checks two ranges for each of six registers.
  claim result.instructions.size <= 1 + 37 * allowed.size + 73 * forbidden.size
  claim result.instructions == joined(allowed, forbidden)

  any_of(allowed, :allows).unless(any_of(forbidden, :forbids))
}

// Returns a program that accepts the arguments that fit any of these shapes, tried in order.
fn any_of(shapes: [Shape], effect: Effect) -> Program {
  claim every registers: Registers {
    verdict(result.instructions, registers)
      == any shape in shapes { shape.fits_spec(effect, registers) }
  }

  claim result.instructions.size <= 1 + longest_parts(shapes.size, effect)
  claim result.instructions == parts_for(shapes, effect) + [:reject]
  claim rejects_only_last(result.instructions)

  var program = Program.reject_all()
  for done, shape in shapes {
    // The program so far accepts what fits one of the earlier shapes.
    invariant every registers: Registers {
      verdict(program.instructions, registers)
        == any at in 0..done { shapes[at].fits_spec(effect, registers) }
    }

    invariant program.instructions.size <= 1 + longest_parts(done, effect)

    // Each shape's part takes the place of the last `reject`, which then follows it.
    invariant program.instructions == parts_for(shapes[..done], effect) + [:reject]

    program.or_else(if effect is :allows { shape.filter() } else { shape.ban_filter() })
  }

  program
}

spec fn longest_parts(count: Int, effect: Effect) -> Int {
  if effect is :allows { 37 * count } else { 73 * count }
}

// The instructions that have every one of these shapes, needless or not.
internal spec fn joined(allowed: [Shape], forbidden: [Shape]) -> [Instruction] {
  parts_for(forbidden, :forbids).map(reject_for_accept) + parts_for(allowed, :allows) + [:reject]
}

internal spec fn parts_for(shapes: [Shape], effect: Effect) -> [Instruction] {
  last = shapes.last() else return []
  parts_for(shapes[..shapes.size - 1], effect) + last.part(effect)
}

// A shape's own program, without the last `reject`.
internal spec fn Shape.part(self, effect: Effect) -> [Instruction] {
  program = if effect is :allows { @filter() } else { @ban_filter() }
  program.instructions[..program.instructions.size - 1]
}

// What it means for arguments to fit a shape that has this effect.
internal spec fn Shape.fits_spec(self, effect: Effect, registers: Registers) -> Bool {
  every at, slot in @slots { slot.fits_spec(effect, registers[at]) }
}

// The same, for one register. One that's past the last field may hold anything.
internal spec fn Shape.register_fits_spec(
  self,
  effect: Effect,
  register: Register,
  word: u64,
) -> Bool {
  register >= @slots.size or @slots[register].fits_spec(effect, word)
}

spec fn Slot.fits_spec(self, effect: Effect, word: u64) -> Bool {
  match effect {
    :allows => @words.range.contains_spec(word)
    :forbids => @words.contains_spec(word)
  }
}

// What it means for one shape to cover another that has the same effect.
internal spec fn Shape.covers_spec(self, other: Shape, effect: Effect) -> Bool {
  every register: Register, word: u64 {
    if other.register_fits_spec(effect, register, word) {
      @register_fits_spec(effect, register, word)
    }
  }
}

internal spec fn Shape.first_fails_at(self, at: Int, registers: Registers) -> Bool {
  0 <= at < @slots.size
    and not @slots[at].words.range.contains_spec(registers[at])
    and every earlier in 0..at {
      @slots[earlier].words.range.contains_spec(registers[earlier])
    }
}

internal spec fn permits(allowed: [Shape], forbidden: [Shape], registers: Registers) -> Bool {
  (any shape in allowed { shape.fits_spec(:allows, registers) })
    and not any shape in forbidden { shape.fits_spec(:forbids, registers) }
}

// As a claim on `program_for`, this is proved here, but stops a user's `stet prove`.
internal proof fn one_allowed_shape_gets_its_own_filter(allowed: [Shape], forbidden: [Shape]) {
  require allowed.size == 1, forbidden.is_empty()

  claim program_for(allowed, forbidden).instructions == allowed[0].filter().instructions
}
