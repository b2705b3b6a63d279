// Stet reports only the tightest bound on each side of a condition, so `it >= -1 and it == 0` comes
// as 0 to 0. This looks for the others in the condition's text. It finds those that are written as
// plain numbers, since the text doesn't give the value of a constant.

import type_parts { Rule }

// Returns the plain numbers that a range's condition compares its value with, if it may have two on
// one side. An open bound is given as the nearest value that it allows.
internal fn plain_bounds(rule: Rule) -> List<i128> {
  range = rule.range else return []
  if not joins_comparisons(rule.source) { return [] }
  name = if range.part.is_empty() { "it" } else { range.part }
  text = rule.source.replace("(", "").replace(")", "").replace("@", "").replace("self.", "")
  text.words().list().split_where(word => word == "and").flat_map(chain => bounds_in(chain, name))
}

// Most conditions don't, and reading each one's text would use up a constant's steps.
fn joins_comparisons(source: Str) -> Bool {
  source.contains("and") or (source.contains("==") and (source.has('<') or source.has('>')))
}

// Takes the words of a chain of comparisons, such as `-1 < it == 0`. A side that has several words,
// such as `256 - 1`, isn't a plain number.
fn bounds_in(chain: [Str], name: Str) -> List<i128> {
  sides = chain.split_where(is_relation)
  var bounds = List<i128>()
  for at, relation in chain.filter(is_relation) {
    if sides.get(at) is some([left]) and sides.get(at + 1) is some([right]) {
      if left == name and number_of(right) is some(bound) { bounds.push(bound + step_of(relation)) }
      if right == name and number_of(left) is some(bound) { bounds.push(bound - step_of(relation)) }
    }
  }

  bounds
}

fn is_relation(word: Str) -> Bool { word is "<" | "<=" | "==" | ">=" | ">" }

// The step from a relation's right side to the nearest value that its left side may have.
table step_of(relation: Str) -> i8 {
  "<"  => -1
  ">"  => 1
  else => 0
}

fn number_of(word: Str) -> i128? {
  digits = word.trim_prefix("-").replace("_", "")
  radix = match digits.bytes {
    ['0', 'x', ..] => 16
    ['0', 'o', ..] => 8
    ['0', 'b', ..] => 2
    else => 10
  }

  size = i128(try digits.bytes[if radix == 10 { 0 } else { 2 }..].parse_digits_u64(radix))
  if word.starts_with("-") { -size } else { size }
}
