// Lemmas about which shapes are kept.

part of needless

// A needless shape may be covered by another needless one, but that chain ends at one that's kept.
proof fn nothing_is_lost(shapes: [Shape], effect: Effect, registers: Registers) {
  spec kept = without_needless_spec(shapes, effect)

  claim (any shape in kept { shape.fits_spec(effect, registers) })
    == any shape in shapes { shape.fits_spec(effect, registers) }

  if shapes.find_where(shape => shape.fits_spec(effect, registers)) is some(at) {
    top = best_cover(shapes, effect, at, shapes.size)
    prove not is_needless_spec(shapes, effect, top)
    covering_keeps_what_fits(shapes[top], shapes[at], effect, registers)
    prove range_list(0, shapes.size)[top] == top
  }
}

// Starts from one shape, and moves to each of the first `count` that makes the last one needless.
spec fn best_cover(shapes: [Shape], effect: Effect, at: Int, count: Int) -> Int {
  require 0 <= at < shapes.size, 0 <= count <= shapes.size
  decreases count

  claim 0 <= result < shapes.size and shapes[result].covers_spec(shapes[at], effect)
  claim every other in 0..count { not makes_needless_spec(shapes, effect, other, result) }

  if count == 0 { return at }
  best = best_cover(shapes, effect, at, count - 1)
  if makes_needless_spec(shapes, effect, count - 1, best) { count - 1 } else { best }
}

proof fn covering_keeps_what_fits(
  wide: Shape,
  narrow: Shape,
  effect: Effect,
  registers: Registers,
) {
  require wide.covers_spec(narrow, effect), narrow.fits_spec(effect, registers)

  claim wide.fits_spec(effect, registers)
}

spec fn kept_before(count: Int, shapes: [Shape], effect: Effect) -> [Shape] {
  require 0 <= count <= shapes.size

  range_list(0, count).filter(at => not is_needless_spec(shapes, effect, at)).map(at => shapes[at])
}

proof fn kept_step(count: Int, shapes: [Shape], effect: Effect) {
  require 0 < count <= shapes.size

  claim kept_before(count, shapes, effect)
    == if is_needless_spec(shapes, effect, count - 1) {
      kept_before(count - 1, shapes, effect)
    } else {
      kept_before(count - 1, shapes, effect) + [shapes[count - 1]]
    }
}

proof fn one_more_part(shapes: [Shape], next: Shape, effect: Effect) {
  claim parts_for(shapes + [next], effect) == parts_for(shapes, effect) + next.part(effect)
}

proof fn nothing_is_added(shapes: [Shape], effect: Effect, count: Int) {
  require 0 <= count <= shapes.size
  decreases count

  claim parts_for(kept_before(count, shapes, effect), effect).size
    <= parts_for(shapes[..count], effect).size

  if count > 0 {
    nothing_is_added(shapes, effect, count - 1)
    kept_step(count, shapes, effect)

    // Without these three steps, the proof is found here but not always in a user's project.
    one_more_part(shapes[..count - 1], shapes[count - 1], effect)

    // The same goes for the shapes that are kept.
    one_more_part(kept_before(count - 1, shapes, effect), shapes[count - 1], effect)

    // This ties the first of those to the claim.
    prove shapes[..count] == shapes[..count - 1] + [shapes[count - 1]]
  }
}

internal proof fn a_repeat_is_left_out(shapes: [Shape], repeat: Shape, effect: Effect) {
  require shapes.has(repeat)

  claim without_needless_spec(shapes + [repeat], effect) == without_needless_spec(shapes, effect)

  longer = shapes + [repeat]
  if shapes.find(repeat) is some(first) {
    // The original makes the repeat needless, and also any shape that the repeat would.
    prove makes_needless_spec(longer, effect, first, shapes.size)
    same_are_kept(shapes.size, longer, shapes, effect)
  }
}

proof fn same_are_kept(count: Int, a: [Shape], b: [Shape], effect: Effect) {
  require 0 <= count <= a.size, count <= b.size
  require every at in 0..count {
    a[at] == b[at] and is_needless_spec(a, effect, at) == is_needless_spec(b, effect, at)
  }

  decreases count

  claim kept_before(count, a, effect) == kept_before(count, b, effect)

  if count > 0 {
    same_are_kept(count - 1, a, b, effect)
    kept_step(count, a, effect)
  }
}
