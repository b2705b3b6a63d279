// Finds the shapes that would add nothing to a call's program, since another covers them.

part proofs/needless

import ./machine { Registers }
import ./regions { Region }
import ./shapes { Effect, Shape, parts_for }

// Returns the shapes that aren't needless, in the order given. They all have this effect.
internal fn needed(shapes: [Shape], effect: Effect) -> List<Shape> {
  claim result == without_needless(shapes, effect)
  claim result.size <= shapes.size
  claim never panics
  claim terminates
  claim parts_for(result, effect).size <= parts_for(shapes, effect).size by {
    nothing_is_added(shapes, effect, shapes.size)
  }

  // No call gets a different answer for the shapes that are left out.
  claim every registers: Registers {
    (any shape in result { shape.fits(effect, registers) })
      == any shape in shapes { shape.fits(effect, registers) }
  } by {
    nothing_is_lost(shapes, effect, registers)
  }

  if shapes.size <= 1 { return shapes }
  regions = shapes.map(shape => Region(shape, effect))
  prove every at in 0..shapes.size { is_outranked(regions, at) == is_needless(shapes, effect, at) }
  positions_to_keep(regions).map(at => shapes[at])
}

fn positions_to_keep(regions: [Region]) -> List<Int> {
  claim result == range_list(0, regions.size).filter(at => not is_outranked(regions, at))

  candidates = first_of_each(regions)
  groups = groups_of(regions, candidates)
  prove every at in candidates {
    is_displaced(regions, groups, at) == is_outranked(regions, at)
  }

  proof filter_same(
    candidates,
    at => not is_displaced(regions, groups, at),
    at => not is_outranked(regions, at),
  )
  proof only_firsts_are_kept(regions, regions.size)
  candidates.filter(at => not is_displaced(regions, groups, at))
}

// Returns the positions of the regions that don't repeat an earlier one.
fn first_of_each(regions: [Region]) -> List<Int> {
  claim result == range_list(0, regions.size).filter(at => is_first(regions, at))
  claim every at in 0..regions.size {
    any first in result { 0 <= first <= at and regions[first] == regions[at] }
  }

  var seen = Set<Region>(), firsts = List<Int>()
  for at, region in regions {
    invariant every each_region: Region { seen.has(each_region) == regions[..at].has(each_region) }
    invariant firsts == range_list(0, at).filter(done => is_first(regions, done))
    invariant every done in 0..at {
      any first in firsts { 0 <= first <= done and regions[first] == regions[done] }
    }

    if seen.add(region) { firsts.push(at) }
  }

  firsts
}

// The positions of some similar regions, and an outline that covers them all. One comparison with
// the outline usually rules out the whole group. Comparing every pair instead would take more steps
// than a constant is allowed, once a call has a few thousand different shapes.
data Group { members: List<Int>, outline: Region }

// This is about the square root of a few thousand. It only affects the speed.
const group_size = 64

fn groups_of(regions: [Region], positions: [Int]) -> List<Group> {
  proved require every at in positions { 0 <= at < regions.size }

  claim every group in result { group.is_outlined(regions) }
  claim every at in positions {
    any group in result { group.members.has(at) }
  }

  sorted = positions.sorted_by(at => regions[at])
  var groups = List<Group>(), start = 0
  while start < sorted.size {
    invariant every done in 0..start {
      any group in groups { group.members.has(sorted[done]) }
    }

    end = min(start + group_size, sorted.size)
    groups.push(Group(regions, sorted[start..end]))
    start = end
  }

  groups
}

fn Group.new(regions: [Region], members: [Int]) -> Group {
  proved require members.size > 0, every at in members { 0 <= at < regions.size }

  claim result.members == members and result.is_outlined(regions)

  var outline = regions[members[0]]
  for at in members[1..] { outline.widen(regions[at]) }
  Group { members, outline }
}

fn is_displaced(regions: [Region], groups: [Group], at: Int) -> Bool {
  proved require 0 <= at < regions.size, every group in groups { group.is_outlined(regions) }

  claim result == any group in groups {
    any other in group.members { outranks(regions, other, at) }
  }

  groups.any(group => {
    group.outline.covers(regions[at]) and group.members.any(other => displaces(regions, other, at))
  })
}

// Whether one region makes another needless. Of those that cover each other, the first is kept.
fn displaces(regions: [Region], one: Int, other: Int) -> Bool {
  proved require 0 <= one < regions.size, 0 <= other < regions.size

  claim result == outranks(regions, one, other)

  regions[one].covers(regions[other]) and (one < other or not regions[other].covers(regions[one]))
}

internal spec fn without_needless(shapes: [Shape], effect: Effect) -> [Shape] {
  range_list(0, shapes.size).filter(at => not is_needless(shapes, effect, at)).map(at => shapes[at])
}

spec fn is_needless(shapes: [Shape], effect: Effect, at: Int) -> Bool {
  any other in 0..shapes.size { makes_needless(shapes, effect, other, at) }
}

spec fn makes_needless(shapes: [Shape], effect: Effect, one: Int, other: Int) -> Bool {
  0 <= one < shapes.size
    and 0 <= other < shapes.size
    and shapes[one].covers(shapes[other], effect)
    and (one < other or not shapes[other].covers(shapes[one], effect))
}

spec fn is_outranked(regions: [Region], at: Int) -> Bool {
  any other in 0..regions.size { outranks(regions, other, at) }
}

spec fn outranks(regions: [Region], one: Int, other: Int) -> Bool {
  0 <= one < regions.size
    and 0 <= other < regions.size
    and regions[one].includes(regions[other])
    and (one < other or not regions[other].includes(regions[one]))
}

spec fn is_first(regions: [Region], at: Int) -> Bool {
  0 <= at < regions.size and not regions[..at].has(regions[at])
}

spec fn Group.is_outlined(self, regions: [Region]) -> Bool {
  every at in @members { 0 <= at < regions.size and @outline.includes(regions[at]) }
}
