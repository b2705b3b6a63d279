// Finds the shapes that would add nothing to a call's program, since another covers them.

import ./regions { Region }
import ./shapes { Effect, Shape }

// Returns the shapes that aren't needless, in the order given. They all have this effect.
internal fn needed(shapes: [Shape], effect: Effect) -> List<Shape> {
  regions = shapes.map(shape => Region(shape, effect))
  candidates = first_of_each(regions)
  candidates
    .filter(at => not candidates.any(other => displaces(regions, other, at)))
    .map(at => shapes[at])
}

// Returns the positions of the regions that don't repeat an earlier one.
fn first_of_each(regions: [Region]) -> List<Int> {
  var seen = Set<Region>(), firsts = List<Int>()
  for at, region in regions {
    if seen.add(region) { firsts.push(at) }
  }

  firsts
}

// Whether one region makes another needless. Of those that cover each other, the first is kept.
fn displaces(regions: [Region], one: Int, other: Int) -> Bool {
  regions[one].covers(regions[other]) and (one < other or not regions[other].covers(regions[one]))
}
