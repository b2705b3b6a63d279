// Policies with many different shapes, made by hand since a user needs a record for each.

import type_parts { End, Rule }
import ./fields { DeclaredField }
import ./ranges { Range }
import ./sample_ranges { any_u32 }
import ./shapes { Slot }

fn request_between(low: Int, high: Int, effect: Effect) -> Entry {
  slot = Slot { name: "request", range: Range { is_signed: false, low, high }, base: any_u32 }
  Entry { call: 0, effect, outcome: :shape(Shape { name: "Request", slots: [slot] }) }
}

fn length_with(count: Size) -> Int {
  entries = List.filled_by(count, at => request_between(at + 1, at + 1, :allows))
    + List.filled_by(count, at => request_between(at + 1, at + 1, :forbids))
  Policy(entries).program(0).instructions.size
}

test "each shape that's needed adds as many instructions, however many others there are" {
  count = each(2, 50)
  expect length_with(count) == 1 + count * (length_with(1) - 1)
}

// Requests 1, 2, 3 and so on, out of order, and then one entry that covers the first half of them.
fn scattered_requests(count: Size, effect: Effect) -> List<Entry> {
  requests = List.filled_by(count, at => 1 + at * 7919 % count)
  requests.map(request => request_between(request, request, effect))
    + [request_between(1, count / 2, effect)]
}

// The compiler notes that this is slow to work out. What matters is that it's within the limit.
const thousands = Policy(scattered_requests(3000, :allows))

test "a constant can hold thousands of different shapes for one call" {
  expect thousands.program(0).instructions.size == 1 + 1501 * 5
}

test "a call with tens of thousands of different shapes gets its program in good time" {
  policy = Policy(scattered_requests(10_000, :allows) + scattered_requests(10_000, :forbids))
  expect policy.program(0).instructions.size == 1 + 5001 * (length_with(1) - 1)
  expect "{policy}".count("accept") == 5001
}

// A ban on the values from low to high, in a field of this type.
fn ban_between(base: Range, low: i128, high: i128) -> Entry {
  (low_words, high_words) = ("{low}", "{high}")
  range = type_parts.Range {
    part: "value",
    unit: :number,
    low: End { words: low_words, whole: none, is_open: false },
    high: End { words: high_words, whole: none, is_open: false },
  }

  declared = Declaration {
    name: "Ban",
    fields: [DeclaredField { name: "value", reading: :range(base, base), rules: [] }],
    rules: [Rule { message: none, source: "", range }],
  }

  Entry { call: 0, effect: :forbids, outcome: outcome_of_ban(declared) }
}

data Anything {}

test "no policy lets through what a kernel would read as a value that's banned" {
  bits = each(8, 16, 32, 64)
  is_signed = each(false, true)
  count = i128(1) << bits
  least = if is_signed { -count / 2 } else { 0 }
  base = Range { is_signed, low: least, high: least + count - 1 }
  edges = [-count, -count / 2, 0, count / 2, count].flat_map(edge => [edge - 1, edge, edge + 1])
  for low in edges {
    for high in edges.filter(edge => edge >= low) {
      policy = Policy([allow<Anything>(0), ban_between(base, low, high)]) catch _ {
        expect low < base.low or high > base.high
        continue
      }

      for banned in edges.filter(edge => low <= edge <= high) {
        // The kernel reads just the low bits, whatever is above them.
        for word in [banned - count, banned, banned + count].map(value => u64.wrap(value)) {
          expect not policy.program(0).accepts([word, 0, 0, 0, 0, 0])
        }
      }
    }
  }
}
