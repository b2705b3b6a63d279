import random
import ./ranges { Range }
import ./sample_ranges { any_i8, any_int, any_u64, any_u8 }
import ./shapes { Slot }
import ./words { Words }

const bases = [any_int, any_u64, any_i8, any_u8]

// Any number in the hundreds gives groups of many sizes, and several rounds of sorting.
const shape_count = 400

// The range is short, and may be empty.
fn random_slot(edit rng: random.Rng, base_count: Int) -> Slot {
  base = bases[rng.below(base_count)]
  low = rng.below(12) - if base.is_signed { 3 } else { 0 }
  range = Range { is_signed: base.is_signed, low, high: low + rng.below(4) - 1 }
  Slot { name: "field", words: Words { base, range } }
}

test "grouping finds the same shapes as comparing every pair" {
  var rng = random.new(each(0..3))
  effect = each(Effect.all)
  base_count = each(1, bases.size)
  field_count = each(1..=3)
  shapes = List.filled_by(shape_count, at => {
    Shape {
      name: "{at}",
      slots: List.filled_by(field_count, _ => random_slot(edit rng, base_count)),
    }
  })

  regions = shapes.map(shape => Region(shape, effect))
  var expected = List<Shape>()
  for at, region in regions {
    is_needless = regions[..at].any(earlier => earlier.covers(region))
      or regions[at + 1..].any(later => later.covers(region) and not region.covers(later))
    if not is_needless { expected.push(shapes[at]) }
  }

  expect without_needless(shapes, effect) == expected
}
