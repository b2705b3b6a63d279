import random
import ./ranges { Range }
import ./shapes { Slot }

const bases = [
  Range { is_signed: true, low: Int.min_value(), high: Int.max_value() },
  Range { is_signed: false, low: 0, high: u64.max_value() },
  Range { is_signed: true, low: -0x80, high: 0x7f },
  Range { is_signed: false, low: 0, high: 0xff },
]

// The range is short, and may be empty.
fn random_slot(edit rng: random.Rng, base_count: Int) -> Slot {
  base = bases[rng.below(base_count)]
  low = rng.below(12) - if base.is_signed { 3 } else { 0 }
  range = Range { is_signed: base.is_signed, low, high: low + rng.below(4) - 1 }
  Slot { name: "field", range, base }
}

test "grouping finds the same shapes as comparing every pair" {
  var rng = random.new(each(0..3))
  effect = each(Effect.all)
  base_count = each(1, bases.size)
  field_count = each(1..=3)
  shapes = List.filled_by(321, at => {
    Shape {
      name: "{at}",
      slots: List.filled_by(field_count, _ => random_slot(edit rng, base_count)),
    }
  })

  regions = shapes.map(shape => Region(shape, effect))
  var expected = List<Shape>()
  for at, region in regions {
    is_needless = regions[..at].any(earlier => earlier.covers(region))
      or regions[at + 1..].any(later => later.covers(region) and not region.covers(later))
    if not is_needless { expected.push(shapes[at]) }
  }

  expect needed(shapes, effect) == expected
}
