import ./sample_ranges { any_i8, any_int, any_u32, any_u64, signed, unsigned }

// The plain version, which compares whole registers.
fn is_within(range: Range, word: u64) -> Bool {
  value = if range.is_signed { i128(Int.wrap(word)) } else { i128(word) }
  range.low <= value <= range.high
}

fn range_of_words(is_signed: Bool, low: u64, high: u64) -> Range {
  if is_signed { signed(Int.wrap(low), Int.wrap(high)) } else { unsigned(low, high) }
}

// Every word whose halves are both at or beside an edge, signed or unsigned.
fn edge_words() -> List<u64> {
  halves: List<u64> = [0, 1, 0x7fff_ffff, 0x8000_0000, 0xffff_fffe, 0xffff_ffff]
  halves.flat_map(high => halves.map(low => (high << 32) | low))
}

test "a bound is exact at every edge of either half" {
  words = edge_words()
  is_signed = each(false, true)
  for low in words {
    for high in words {
      range = range_of_words(is_signed, low, high)
      program = translate([range])
      for word in words {
        expect program.accepts([word, 0, 0, 0, 0, 0]) == is_within(range, word)
      }
    }
  }
}

test "each register is held to its own range" (bounds: [(Bool, u64, u64); 6], word: u64) {
  ranges = bounds.map(((is_signed, a, b)) => {
    range = range_of_words(is_signed, a, b)
    if range.low <= range.high { range } else { range_of_words(is_signed, b, a) }
  })

  program = translate(ranges)
  var allowed: Registers = [0; 6]
  for at, range in ranges { allowed[at] = u64.wrap(range.low) }
  expect program.accepts(allowed)
  for at, range in ranges {
    for tried in [word, u64.wrap(range.low - 1), u64.wrap(range.high), u64.wrap(range.high + 1)] {
      var registers = copy allowed
      registers[at] = tried
      expect program.accepts(registers) == is_within(range, tried)
    }
  }
}

test "a whole register's range needs no comparison" {
  program = translate([any_int, any_u64])
  expect program.instructions == [:accept, :reject]
}

test "a small range from 0 takes two comparisons, signed or not" {
  expect "{translate([each(signed(0, 7), unsigned(0, 7))])}" == """
    0: if r0.high > 0x00000000 jump to 3
    1: if r0.low > 0x00000007 jump to 3
    2: accept
    3: reject
    """
}

test "an empty range rejects every call" (registers: Registers) {
  expect not translate([unsigned(0, 9), signed(1, 0), signed(-5, 5)]).accepts(registers)
}

test "the longest program has six comparisons for each register" {
  program = translate(List.filled(6, signed(-5, 5)))
  expect program.instructions.size == 38
  expect program.accepts([u64.wrap(-5), 5, 0, 0, 0, 5])
  expect not program.accepts([u64.wrap(-5), 5, 0, 0, 0, 6])
}

test "narrowing keeps the tighter bound, and steps inside an open one" {
  var range = signed(-10, 10)
  range.raise_low(-20, false)
  range.lower_high(11, true)
  expect range == signed(-10, 10)
  range.raise_low(-3, true)
  range.lower_high(4, false)
  expect range == signed(-2, 4)
}

test "a bound far outside the register leaves every value or none" (word: u64) {
  is_open = each(false, true)
  var range = unsigned(0, u64.max_value())
  range.raise_low(i128.min_value(), is_open)
  range.lower_high(i128.max_value(), is_open)
  expect is_within(range, word)
  if each(false, true) {
    range.raise_low(i128.max_value(), is_open)
  } else {
    range.lower_high(i128.min_value(), is_open)
  }

  expect not translate([range]).accepts([word, 0, 0, 0, 0, 0])
}

test "a ban's field is exact at every edge of its range and of the type beneath it" {
  base = each(unsigned(0, 1), any_u32, any_i8, signed(-0x8000_0000, 0x7fff_ffff), any_u64, any_int)
  words = edge_words() + [base.low - 1, base.low, base.high, base.high + 1].map(n => u64.wrap(n))
  bounds = words.filter(word => is_within(base, word))
  for low in bounds {
    for high in bounds {
      range = range_of_words(base.is_signed, low, high)
      var program = Program.accept_all()
      enforce_within_base(edit program, 0, range, base)
      for word in words {
        fits = is_within(range, word) or not is_within(base, word)
        expect program.accepts([word, 0, 0, 0, 0, 0]) == fits
      }
    }
  }
}
