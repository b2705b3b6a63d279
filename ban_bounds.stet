// Finds a ban's bounds that are outside their field's type. The kernel would read such a value as
// one inside the type, which the ban wouldn't stop, so the policy is refused.

import type_parts { Rule }
import ./ranges { Range }
import ./records { Record, number_in }

// `it < 256` is below 256, `it > -1` is above -1, and `it <= 5` and `it == 5` are closed.
data Bound { kind: Kind, number: i128 }

type Kind = closed | below | above

// Returns the names of the fields that have such a bound, in order.
internal fn fields_with_bound_outside_type(record: Record) -> List<Text> {
  claim result == fields_with_bound_outside_type_spec(record)
  claim result.is_empty()
    == every at in 0..record.fields.size { not has_bound_outside_type(record, at) }

  var names = List<Text>()
  for at, field in record.fields {
    // These keep the proof short in a user's project too.
    invariant names == range_list(0, at)
      .filter(done => has_bound_outside_type(record, done))
      .map(done => record.fields[done].name)
    invariant names.is_empty() == every done in 0..at { not has_bound_outside_type(record, done) }

    :range(_, base) = field.type_reading else continue
    if field.type_rules.any(rule => has_bound_outside(base, rule))
        or record.rules_of(at).any(rule => has_bound_outside(base, rule)) {
      names.push(field.name)
    }
  }

  names
}

fn has_bound_outside(base: Range, rule: Rule) -> Bool {
  claim result == has_bound_outside_spec(base, rule)

  range = rule.range else return false
  (range.low is some(end)
      and number_in(end) is some(number)
      and Bound { kind: if end.is_open { :above } else { :closed }, number }.is_outside(base))
    or (range.high is some(end)
      and number_in(end) is some(number)
      and Bound { kind: if end.is_open { :below } else { :closed }, number }.is_outside(base))
    or plain_bounds(rule).any(bound => bound.is_outside(base))
}

// An open bound counts as the nearest value that it allows. The first comparison keeps the step to
// that value from overflowing.
fn Bound.is_outside(self, base: Range) -> Bool {
  not match @kind {
    :closed => base.low <= @number <= base.high
    :below => base.low < @number and @number - 1 <= base.high
    :above => @number < base.high and base.low <= @number + 1
  }
}

// Stet reports only the tightest bound on each side of a condition, so `it >= -1 and it == 0` comes
// as 0 to 0. This looks for the others in the condition's text. It finds those that are plain
// numbers with spaces around them, since the text doesn't give the value of a constant.
fn plain_bounds(rule: Rule) -> List<Bound> {
  range = rule.range else return []
  if not joins_comparisons(rule.source) { return [] }
  name = if range.part.is_empty() { "it" } else { range.part }
  text = rule.source.replace("(", "").replace(")", "").replace("@", "").replace("self.", "")
  text.words().list().split_where(word => word == "and").flat_map(chain => bounds_in(chain, name))
}

// Most conditions don't, and reading each one's text would use up a constant's steps.
fn joins_comparisons(source: Str) -> Bool {
  source.contains("and") or (source.contains("==") and (source.has('<') or source.has('>')))
}

// Takes the words of a chain of comparisons, such as `-1 < it == 0`. A side that has several words,
// such as `256 - 1`, isn't a plain number.
fn bounds_in(chain: [Str], name: Str) -> List<Bound> {
  sides = chain.split_where(is_relation)
  var bounds = List<Bound>()
  for at, relation in chain.filter(is_relation) {
    if sides.get(at) is some([left]) and sides.get(at + 1) is some([right]) {
      if left == name and plain_number(right) is some(number) {
        bounds.push(Bound { kind: kind_of(relation, is_value_first: true), number })
      }

      if right == name and plain_number(left) is some(number) {
        bounds.push(Bound { kind: kind_of(relation, is_value_first: false), number })
      }
    }
  }

  bounds
}

fn is_relation(word: Str) -> Bool { word is "<" | "<=" | "==" | ">=" | ">" }

table kind_of(relation: Str, is_value_first: Bool) -> Kind {
  "<" | true  => :below
  ">" | true  => :above
  "<" | false => :above
  ">" | false => :below
  _   | _     => :closed
}

fn plain_number(word: Str) -> i128? {
  digits = word.trim_prefix("-").replace("_", "")
  radix = match digits.bytes {
    ['0', 'x', ..] => 16
    ['0', 'o', ..] => 8
    ['0', 'b', ..] => 2
    else => 10
  }

  size = i128(try digits.bytes[if radix == 10 { 0 } else { 2 }..].parse_digits_u64(radix))
  if word.starts_with("-") { -size } else { size }
}

internal spec fn fields_with_bound_outside_type_spec(record: Record) -> [Text] {
  range_list(0, record.fields.size)
    .filter(at => has_bound_outside_type(record, at))
    .map(at => record.fields[at].name)
}

// Whether a field's type, or the record, puts a bound on it that the integer type beneath can't
// hold.
internal spec fn has_bound_outside_type(record: Record, at: Int) -> Bool {
  record.fields.get(at) is some(field)
    and field.type_reading is :range(_, base)
    and ((any rule in field.type_rules { has_bound_outside_spec(base, rule) })
      or any rule in record.own_rules {
        record.owner_of(rule) == at and has_bound_outside_spec(base, rule)
      })
}

// "Above -1" counts as 0, and "below 256" as 255.
spec fn has_bound_outside_spec(base: Range, rule: Rule) -> Bool {
  (rule.range?.low is some(end)
      and number_in(end) is some(low)
      and not base.has(if end.is_open { low + 1 } else { low }))
    or (rule.range?.high is some(end)
      and number_in(end) is some(high)
      and not base.has(if end.is_open { high - 1 } else { high }))
    or any bound in plain_bounds(rule) {
      not base.has(match bound.kind {
        :closed => bound.number
        :below => bound.number - 1
        :above => bound.number + 1
      })
    }
}
