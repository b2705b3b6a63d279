// Finds the shapes that would add nothing to a call's program, since another covers them.

import ./regions { Region }
import ./shapes { Effect, Shape }

// Returns the shapes that aren't needless, in the order given. They all have this effect.
internal fn needed(shapes: [Shape], effect: Effect) -> List<Shape> {
  if shapes.size <= 1 { return shapes }
  regions = shapes.map(shape => Region(shape, effect))
  candidates = first_of_each(regions)
  groups = groups_of(regions, candidates)
  candidates.filter(at => not is_displaced(regions, groups, at)).map(at => shapes[at])
}

// Returns the positions of the regions that don't repeat an earlier one.
fn first_of_each(regions: [Region]) -> List<Int> {
  var seen = Set<Region>(), firsts = List<Int>()
  for at, region in regions {
    if seen.add(region) { firsts.push(at) }
  }

  firsts
}

// The positions of some similar regions, and an outline that covers them all. One comparison with
// the outline usually rules out the whole group. Comparing every pair instead would take more steps
// than a constant is allowed, once a call has a few thousand different shapes.
data Group { members: List<Int>, outline: Region }

// This is about the square root of a few thousand. It only affects the speed.
const group_size = 64

fn groups_of(regions: [Region], positions: [Int]) -> List<Group> {
  sorted = positions.sorted_by(at => regions[at])
  sorted.chunks(group_size).map(members => Group(regions, members))
}

fn Group.new(regions: [Region], members: [Int]) -> Group {
  var outline = regions[members[0]]
  for at in members[1..] { outline.widen(regions[at]) }
  Group { members, outline }
}

fn is_displaced(regions: [Region], groups: [Group], at: Int) -> Bool {
  groups.any(group => {
    group.outline.covers(regions[at]) and group.members.any(other => displaces(regions, other, at))
  })
}

// Whether one region makes another needless. Of those that cover each other, the first is kept.
fn displaces(regions: [Region], one: Int, other: Int) -> Bool {
  regions[one].covers(regions[other]) and (one < other or not regions[other].covers(regions[one]))
}
