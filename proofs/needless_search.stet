// A lemma for the search: a repeat is always needless, so dropping the repeats first loses nothing.

part of needless_search

proof fn only_firsts_are_kept(regions: [Region], count: Int) {
  require 0 <= count <= regions.size
  decreases count

  claim range_list(0, count)
      .filter(at => is_first(regions, at))
      .filter(at => not is_needless_spec(regions, at))
    == range_list(0, count).filter(at => not is_needless_spec(regions, at))

  if count > 0 {
    only_firsts_are_kept(regions, count - 1)
    prove is_first(regions, count - 1) or is_needless_spec(regions, count - 1)
  }
}
