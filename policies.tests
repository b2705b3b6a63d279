// Policies with many different shapes, made by hand since a user needs a record for each.

import ./ranges { Range }
import ./sample_ranges { any_u32 }
import ./shapes { Slot }
import ./words { Words }

fn request_between(low: Int, high: Int, effect: Effect) -> Entry {
  words = Words { base: any_u32, range: Range { is_signed: false, low, high } }
  slot = Slot { name: "request", words }
  Entry { call: 0, effect, outcome: :shape(Shape { name: "Request", slots: [slot] }) }
}

fn length_with(count: Size) -> Int {
  entries = List.filled_by(count, at => request_between(at + 1, at + 1, :allows))
    + List.filled_by(count, at => request_between(at + 1, at + 1, :forbids))
  Policy(entries).program(0).instructions.size
}

test "each shape that's needed adds as many instructions, however many others there are" {
  count = each(2, 50)
  expect length_with(count) == 1 + count * (length_with(1) - 1)
}

// Requests 1, 2, 3 and so on, out of order, and then one entry that covers the first half of them.
fn scattered_requests(count: Size, effect: Effect) -> List<Entry> {
  requests = List.filled_by(count, at => 1 + at * 7919 % count)
  requests.map(request => request_between(request, request, effect))
    + [request_between(1, count / 2, effect)]
}

// The compiler notes that this is slow to work out. What matters is that it's within the limit.
const thousands = Policy(scattered_requests(3000, :allows))

test "a constant can hold thousands of different shapes for one call" {
  expect thousands.program(0).instructions.size == 1 + 1501 * 5
}

test "a call with tens of thousands of different shapes gets its program in good time" {
  policy = Policy(scattered_requests(10_000, :allows) + scattered_requests(10_000, :forbids))
  expect policy.program(0).instructions.size == 1 + 5001 * (length_with(1) - 1)
  expect "{policy}".count("accept") == 5001
}
