// Policies with many different shapes, made by hand since a user needs a record for each.

import ./ranges { Range }
import ./shapes { Slot }

const any_u32 = Range { is_signed: false, low: 0, high: 0xffff_ffff }

fn request_between(low: Int, high: Int, effect: Effect) -> Entry {
  slot = Slot { name: "request", range: Range { is_signed: false, low, high }, base: any_u32 }
  Entry { call: 0, effect, outcome: :shape(Shape { name: "Request", slots: [slot] }) }
}

fn length_with(count: Size) -> Int {
  entries = List.filled_by(count, at => request_between(at + 1, at + 1, :allows))
    + List.filled_by(count, at => request_between(at + 1, at + 1, :forbids))
  Policy(entries).program(0).instructions.size
}

test "each shape that's needed adds as many instructions, however many others there are" {
  count = each(2, 50)
  expect length_with(count) == 1 + count * (length_with(1) - 1)
}
