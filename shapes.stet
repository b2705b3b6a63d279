// A record that can be filtered, and which arguments fit it.

import ./machine { Program, Registers, register_count }
import ./ranges { Range }

// One field. `base` is the range of the integer or Bool type beneath it.
internal data Slot { name: Text, range: Range, base: Range }

// The first slot is for register 0, the next for 1, and so on.
internal data Shape { name: Text, slots: List<Slot> } where slots.size <= register_count

// Returns the record's own filter.
internal fn Shape.filter(self) -> Program {
  claim every registers: Registers { result.accepts(registers) == @admits(registers) }

  ranges.translate(@slots.map(slot => slot.range))
}

// Returns the program for one call, which tries each shape's filter in turn.
internal fn program_for(allowed: [Shape]) -> Program {
  var program = Program.reject_all()
  for shape in allowed { program.or_else(shape.filter()) }
  program
}

// What it means to fit an allowed shape.
internal spec fn Shape.admits(self, registers: Registers) -> Bool {
  every at, slot in @slots { slot.range.admits(registers[at]) }
}
