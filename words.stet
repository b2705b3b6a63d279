// Sets of the 64-bit words that one register may hold.

import ./ranges { Range }

// The words that are within `range` or outside `base`. That's what fits a field of a ban, if `base`
// is the integer or Bool type beneath it. If `base` is the whole register, it's just the range.
internal data Words { base: Range, range: Range }

internal const whole_register = Range { is_signed: false, low: 0, high: u64.max_value() }
internal const every_word = Words { base: whole_register, range: whole_register }

internal fn Words.contains(self, word: u64) -> Bool {
  claim result == @contains_spec(word)

  if @range.contains(word) { return true }
  not @base.contains(word)
}

// Whether this contains every word that `other` does.
//
// Think of the words as a circle, on which a signed range is unbroken too. A run of words that only
// `other` has must start where a run of its own starts, or just after one of ours ends. If it
// starts nowhere it's the whole circle, and any word shows it.
internal fn Words.covers(self, other: Words) -> Bool {
  claim result == every word: u64 {
    if other.contains_spec(word) { @contains_spec(word) }
  }

  // This settles most pairs that cover, in far fewer steps.
  if @range.low <= other.range.low
      and other.range.high <= @range.high
      and other.base.low <= @base.low
      and @base.high <= other.base.high {
    return true
  }

  for edge in [other.range.low, @range.high + 1, other.base.high + 1, @base.low] {
    word = u64.wrap(edge)
    if other.contains(word) and not @contains(word) { return false }
  }

  true
}

// Returns a set that contains the words of both, and perhaps others.
internal fn Words.widened(self, other: Words) -> Words {
  claim every word: u64 {
    if @contains_spec(word) or other.contains_spec(word) { result.contains_spec(word) }
  }

  if self == other { return self }
  low = min(@range.low, other.range.low)
  high = max(@range.high, other.range.high)

  // A Range is either signed or unsigned, so none reaches from below 0 to above the largest Int.
  if low < 0 and high > Int.max_value() { return every_word }

  // A word that's outside either base has to stay in the set, so the base shrinks to their overlap.
  base = Range {
    ..@base,
    low: max(@base.low, other.base.low),
    high: min(@base.high, other.base.high),
  }

  Words { base, range: Range { is_signed: low < 0, low, high } }
}

internal spec fn Words.contains_spec(self, word: u64) -> Bool {
  @range.contains_spec(word) or not @base.contains_spec(word)
}
