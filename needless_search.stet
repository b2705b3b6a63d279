// Finds the regions that aren't needless without comparing every pair, which would take more steps
// than Stet allows a constant. It works in four stages:
//
// 1. Exact repeats are dropped, since overlapping lists make many. A short digest of each region
//    finds the few earlier ones that it might equal.
// 2. The rest are sorted, so that similar regions are side by side.
// 3. Runs of 1, 2, 4 or more neighbors form groups, and each group gets an outline, which is a
//    region that covers all of its members. The sorting is what keeps an outline tight.
// 4. Each region is compared with the largest groups' outlines. If an outline doesn't cover it, no
//    member does, so the whole group is skipped. Otherwise the smaller groups inside are tried.
//
// The digests and the order only affect the speed, and never the answer.

part proofs/needless_search

import ./machine { register_count }
import ./regions { Region, is_needless_spec, makes_needless, makes_needless_spec }

// Returns the positions of the regions that aren't needless, in order.
internal fn positions_to_keep(regions: [Region]) -> List<Int> {
  claim result == range_list(0, regions.size).filter(at => not is_needless_spec(regions, at))

  candidates = first_of_each(regions)
  groups = groups_of(regions, candidates)

  proof filter_same(
    candidates,
    at => not is_needless(regions, groups, at),
    at => not is_needless_spec(regions, at),
  )
  proof only_firsts_are_kept(regions, regions.size)
  kept = candidates.filter(at => not is_needless(regions, groups, at))

  // Without this, the proof is found here but not in a user's project under `must not panic`.
  prove kept == candidates.filter(at => not is_needless_spec(regions, at))
  kept
}

// Returns the positions of the regions that don't repeat an earlier one.
fn first_of_each(regions: [Region]) -> List<Int> {
  claim result == range_list(0, regions.size).filter(at => is_first(regions, at))
  claim every at in 0..regions.size {
    any first in result { 0 <= first <= at and regions[first] == regions[at] }
  }

  var seen = Map<Int, List<Region>>(), firsts = List<Int>()
  for at, region in regions {
    invariant every each_region: Region {
      (seen.get(digest_of(each_region)) is some(alike) and alike.has(each_region))
        == regions[..at].has(each_region)
    }

    invariant firsts == range_list(0, at).filter(done => is_first(regions, done))
    invariant every done in 0..at {
      any first in firsts { 0 <= first <= done and regions[first] == regions[done] }
    }

    edit alike = seen.get_or_insert(digest_of(region), [])
    if not alike.has(region) {
      alike.push(region)
      firsts.push(at)
    }
  }

  firsts
}

// A constant takes thousands of steps to hash a whole region, and far fewer to hash this.
fn digest_of(region: Region) -> Int {
  var digest = 0
  for register in 0..register_count { digest = digest *% 1_000_003 +% region.rank(register) }
  digest
}

// Each region in the sorted order ends one group, as in a Fenwick tree. `last` is that region's
// position, and the group is it and the `size - 1` that were sorted just before it.
data Group { size: Size where it >= 1, last: Int, outline: Region }

fn groups_of(regions: [Region], positions: [Int]) -> List<Group> {
  proved require every at in positions { 0 <= at < regions.size }

  claim are_outlined(result, regions)
  claim every at in positions {
    any group in result { group.last == at }
  }

  order = similar_together(regions, positions)
  var groups = List<Group>()
  for done, last in order {
    invariant groups.size == done and are_outlined(groups, regions)

    var size = 1, outline = regions[last]

    // It takes in the group before it for as long as the two are of one size.
    while size <= done and groups[done - size].size == size {
      invariant 1 <= size <= done + 1 and outline.covers_spec(regions[last])
      invariant every at in done + 1 - size..done { outline.covers_spec(regions[groups[at].last]) }
      decreases done - size

      outline.widen(groups[done - size].outline)
      size *= 2
    }

    groups.push(Group { size, last, outline })
  }

  groups
}

// Sorts the positions by one register, then each quarter of them by the next, and so on, as in a
// k-d tree. So a small group's regions are alike in every register, whichever tells them apart.
fn similar_together(regions: [Region], positions: [Int]) -> List<Int> {
  proved require every at in positions { 0 <= at < regions.size }

  claim is_permutation(result, positions)

  var order = copy positions
  axes = List
    .filled_by(register_count, register => regions.map(region => region.rank(register)))
    .filter(ranks => ranks.any(rank => rank != ranks[0]))
  if axes.is_empty() { return order }

  var size = 1, turn = 0
  while size < order.size { size *= 2 }
  while size > 2 {
    for start in 0..order.size by size {
      order[start..min(start + size, order.size)].sort_by_int(at => axes[turn][at])
    }

    size /= 4
    turn = (turn + 1) % axes.size
  }

  order
}

fn is_needless(regions: [Region], groups: [Group], at: Int) -> Bool {
  proved require 0 <= at < regions.size, are_outlined(groups, regions)

  claim result == any group in groups { makes_needless_spec(regions, group.last, at) }

  var end = groups.size
  while end > 0 {
    // No region that has been compared or skipped makes this one needless.
    invariant every done in end..groups.size {
      not makes_needless_spec(regions, groups[done].last, at)
    }

    decreases end

    group = groups[end - 1]
    if not group.outline.covers(regions[at]) {
      end -= group.size
    } else if makes_needless(regions, group.last, at) {
      return true
    } else {
      end -= 1
    }
  }

  false
}

spec fn is_first(regions: [Region], at: Int) -> Bool {
  0 <= at < regions.size and not regions[..at].has(regions[at])
}

spec fn are_outlined(groups: [Group], regions: [Region]) -> Bool {
  (every group in groups { 0 <= group.last < regions.size }) and every at, group in groups {
    group.size <= at + 1 and every member in at + 1 - group.size..=at {
      group.outline.covers_spec(regions[groups[member].last])
    }
  }
}
