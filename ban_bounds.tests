// Bans with any bounds on any integer type, made by hand since a user needs a record for each.

import type_parts { End }
import ./policies { Entry, Policy, allow, entry_for }
import ./records { Field }

// A ban on the values from low to high, in a field of this type.
fn ban_between(base: Range, low: i128, high: i128) -> Entry {
  (low_words, high_words) = ("{low}", "{high}")
  range = type_parts.Range {
    part: "value",
    unit: :number,
    low: End { words: low_words, whole: none, is_open: false },
    high: End { words: high_words, whole: none, is_open: false },
  }

  record = Record {
    name: "Ban",
    fields: [Field { name: "value", type_reading: :range(base, base), type_rules: [] }],
    own_rules: [Rule { message: none, source: "", range }],
  }

  entry_for(0, :forbids, record)
}

data Anything {}

test "no policy lets through what a kernel would read as a value that's banned" {
  bits = each(8, 16, 32, 64)
  is_signed = each(false, true)
  count = i128(1) << bits
  least = if is_signed { -count / 2 } else { 0 }
  base = Range { is_signed, low: least, high: least + count - 1 }
  edges = [-count, -count / 2, 0, count / 2, count].flat_map(edge => [edge - 1, edge, edge + 1])
  for low in edges {
    for high in edges.filter(edge => edge >= low) {
      policy = Policy([allow<Anything>(0), ban_between(base, low, high)]) catch _ {
        expect low < base.low or high > base.high
        continue
      }

      for banned in edges.filter(edge => low <= edge <= high) {
        // The kernel reads just the low bits, whatever is above them.
        for word in [banned - count, banned, banned + count].map(value => u64.wrap(value)) {
          expect not policy.program(0).accepts([word, 0, 0, 0, 0, 0])
        }
      }
    }
  }
}
