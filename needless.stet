// Finds the shapes that would add nothing to a call's program, since another covers them.

part proofs/needless

import ./machine { Registers, register_count }
import ./regions { Region }
import ./shapes { Effect, Shape, parts_for }

// Returns the shapes that aren't needless, in the order given. They all have this effect.
internal fn needed(shapes: [Shape], effect: Effect) -> List<Shape> {
  claim result == without_needless(shapes, effect)
  claim result.size <= shapes.size
  claim never panics
  claim terminates
  claim parts_for(result, effect).size <= parts_for(shapes, effect).size by {
    nothing_is_added(shapes, effect, shapes.size)
  }

  // No call gets a different answer for the shapes that are left out.
  claim every registers: Registers {
    (any shape in result { shape.fits(effect, registers) })
      == any shape in shapes { shape.fits(effect, registers) }
  } by {
    nothing_is_lost(shapes, effect, registers)
  }

  if shapes.size <= 1 { return shapes }
  regions = shapes.map(shape => Region(shape, effect))
  prove every at in 0..shapes.size { is_outranked(regions, at) == is_needless(shapes, effect, at) }
  positions_to_keep(regions).map(at => shapes[at])
}

fn positions_to_keep(regions: [Region]) -> List<Int> {
  claim result == range_list(0, regions.size).filter(at => not is_outranked(regions, at))

  candidates = first_of_each(regions)
  groups = groups_of(regions, candidates)

  proof filter_same(
    candidates,
    at => not is_displaced(regions, groups, at),
    at => not is_outranked(regions, at),
  )
  proof only_firsts_are_kept(regions, regions.size)
  kept = candidates.filter(at => not is_displaced(regions, groups, at))

  // Without this, the proof is found here but not in a user's project under `must not panic`.
  prove kept == candidates.filter(at => not is_outranked(regions, at))
  kept
}

// Returns the positions of the regions that don't repeat an earlier one.
fn first_of_each(regions: [Region]) -> List<Int> {
  claim result == range_list(0, regions.size).filter(at => is_first(regions, at))
  claim every at in 0..regions.size {
    any first in result { 0 <= first <= at and regions[first] == regions[at] }
  }

  var seen = Map<Int, List<Region>>(), firsts = List<Int>()
  for at, region in regions {
    invariant every each_region: Region {
      (seen.get(digest_of(each_region)) is some(alike) and alike.has(each_region))
        == regions[..at].has(each_region)
    }

    invariant firsts == range_list(0, at).filter(done => is_first(regions, done))
    invariant every done in 0..at {
      any first in firsts { 0 <= first <= done and regions[first] == regions[done] }
    }

    edit alike = seen.get_or_insert(digest_of(region), [])
    if not alike.has(region) {
      alike.push(region)
      firsts.push(at)
    }
  }

  firsts
}

// A constant takes thousands of steps to hash a whole region, and far fewer to hash this.
fn digest_of(region: Region) -> Int {
  var digest = 0
  for register in 0..register_count { digest = digest *% 1_000_003 +% region.rank(register) }
  digest
}

// Comparing every pair of regions would take more steps than a constant is allowed. So similar ones
// are put side by side, and each ends a group of 1, 2, 4 or more, as in a Fenwick tree. `last` is
// that region's position. The outline covers the whole group, so one comparison can rule it out.
data Group { size: Size where it >= 1, last: Int, outline: Region }

fn groups_of(regions: [Region], positions: [Int]) -> List<Group> {
  proved require every at in positions { 0 <= at < regions.size }

  claim are_outlined(result, regions)
  claim every at in positions {
    any group in result { group.last == at }
  }

  order = similar_together(regions, positions)
  var groups = List<Group>()
  for done, last in order {
    invariant groups.size == done and are_outlined(groups, regions)

    var size = 1, outline = regions[last]

    // It takes in the group before it for as long as the two are of one size.
    while size <= done and groups[done - size].size == size {
      invariant 1 <= size <= done + 1 and outline.includes(regions[last])
      invariant every at in done + 1 - size..done { outline.includes(regions[groups[at].last]) }
      decreases done - size

      outline.widen(groups[done - size].outline)
      size *= 2
    }

    groups.push(Group { size, last, outline })
  }

  groups
}

// Sorts the positions by one register, then each quarter of them by the next, and so on, as in a
// k-d tree. So a small group's regions are alike in every register, whichever tells them apart.
fn similar_together(regions: [Region], positions: [Int]) -> List<Int> {
  proved require every at in positions { 0 <= at < regions.size }

  claim is_permutation(result, positions)

  var order = copy positions
  axes = List
    .filled_by(register_count, register => regions.map(region => region.rank(register)))
    .filter(ranks => ranks.any(rank => rank != ranks[0]))
  if axes.is_empty() { return order }

  var size = 1, turn = 0
  while size < order.size { size *= 2 }
  while size > 2 {
    for start in 0..order.size by size {
      order[start..min(start + size, order.size)].sort_by_int(at => axes[turn][at])
    }

    size /= 4
    turn = (turn + 1) % axes.size
  }

  order
}

fn is_displaced(regions: [Region], groups: [Group], at: Int) -> Bool {
  proved require 0 <= at < regions.size, are_outlined(groups, regions)

  claim result == any group in groups { outranks(regions, group.last, at) }

  var end = groups.size
  while end > 0 {
    // No region that has been compared or skipped makes this one needless.
    invariant every done in end..groups.size { not outranks(regions, groups[done].last, at) }
    decreases end

    group = groups[end - 1]
    if not group.outline.covers(regions[at]) {
      end -= group.size
    } else if displaces(regions, group.last, at) {
      return true
    } else {
      end -= 1
    }
  }

  false
}

// Whether one region makes another needless. Of those that cover each other, the first is kept.
fn displaces(regions: [Region], one: Int, other: Int) -> Bool {
  proved require 0 <= one < regions.size, 0 <= other < regions.size

  claim result == outranks(regions, one, other)

  one != other
    and regions[one].covers(regions[other])
    and (one < other or not regions[other].covers(regions[one]))
}

internal spec fn without_needless(shapes: [Shape], effect: Effect) -> [Shape] {
  range_list(0, shapes.size).filter(at => not is_needless(shapes, effect, at)).map(at => shapes[at])
}

spec fn is_needless(shapes: [Shape], effect: Effect, at: Int) -> Bool {
  any other in 0..shapes.size { makes_needless(shapes, effect, other, at) }
}

spec fn makes_needless(shapes: [Shape], effect: Effect, one: Int, other: Int) -> Bool {
  0 <= one < shapes.size
    and 0 <= other < shapes.size
    and shapes[one].covers(shapes[other], effect)
    and (one < other or not shapes[other].covers(shapes[one], effect))
}

spec fn is_outranked(regions: [Region], at: Int) -> Bool {
  any other in 0..regions.size { outranks(regions, other, at) }
}

spec fn outranks(regions: [Region], one: Int, other: Int) -> Bool {
  0 <= one < regions.size
    and 0 <= other < regions.size
    and regions[one].includes(regions[other])
    and (one < other or not regions[other].includes(regions[one]))
}

spec fn is_first(regions: [Region], at: Int) -> Bool {
  0 <= at < regions.size and not regions[..at].has(regions[at])
}

spec fn are_outlined(groups: [Group], regions: [Region]) -> Bool {
  (every group in groups { 0 <= group.last < regions.size }) and every at, group in groups {
    group.size <= at + 1 and every member in at + 1 - group.size..=at {
      group.outline.includes(regions[groups[member].last])
    }
  }
}
