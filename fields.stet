// Reads a record type: its fields, what their types allow, and the rules that it declares.

import type_parts { Optional, Read, Rule, Slice }
import ./ranges { Range }
import ./records { Field, Reading, Record, narrowed }

// This trait isn't public, since a user's line for it could skip a field or misreport a range.
internal trait Argument reads {
  reading() -> Reading

  // The rules of the type, and of each type beneath it.
  rules() -> List<Rule> { [] }

  else "Describe the arguments as a `data` record, and make any distinct type in it `pub`."
}

// A record's claims are hidden from a trait that only reads, so a range in one would be dropped. A
// record that anyone can build has no claims, and only such a record meets this trait.
internal trait Unclaimed builds {
  else "Describe the arguments as a `data` record, with its ranges in `where` conditions."
}

every record of Argument is Unclaimed {}

internal fn walk<R: Unclaimed + record of Argument>() -> Record {
  // A refusal prints these names, so none may be blank.
  claim not result.name.is_empty()
  claim every field in result.fields { not field.name.is_empty() }

  var fields = List<Field>()
  for part<F> in R {
    name = if R.facts.is_tuple { "{part.index}" } else { Text(part.name) }
    fields.push(Field { name, type_reading: F.reading(), type_rules: F.rules() })
  }

  record_name = if R.facts.is_tuple { "a tuple" } else { R.facts.name }
  Record { name: record_name, fields, own_rules: copy R.facts.rules }
}

Int is Argument {
  fn reading() -> Reading { signed(Int.min_value(), Int.max_value()) }
}

i32 is Argument {
  fn reading() -> Reading { signed(i32.min_value(), i32.max_value()) }
}

i16 is Argument {
  fn reading() -> Reading { signed(i16.min_value(), i16.max_value()) }
}

i8 is Argument {
  fn reading() -> Reading { signed(i8.min_value(), i8.max_value()) }
}

u64 is Argument {
  fn reading() -> Reading { unsigned(u64.max_value()) }
}

u32 is Argument {
  fn reading() -> Reading { unsigned(u32.max_value()) }
}

u16 is Argument {
  fn reading() -> Reading { unsigned(u16.max_value()) }
}

u8 is Argument {
  fn reading() -> Reading { unsigned(u8.max_value()) }
}

Bool is Argument {
  fn reading() -> Reading { unsigned(1) }
}

Read<T> is Argument {
  fn reading() -> Reading { :refused(:pointer) }
}

Slice<T> is Argument {
  fn reading() -> Reading { :refused(:pointer) }
}

Str is Argument {
  fn reading() -> Reading { :refused(:pointer) }
}

Box<T> is Argument {
  fn reading() -> Reading { :refused(:pointer) }
}

Frozen<T: Owned> is Argument {
  fn reading() -> Reading { :refused(:pointer) }
}

Text is Argument {
  fn reading() -> Reading { :refused(:pointer) }
}

Path is Argument {
  fn reading() -> Reading { :refused(:pointer) }
}

List<T> is Argument {
  fn reading() -> Reading { :refused(:pointer) }
}

Deque<T> is Argument {
  fn reading() -> Reading { :refused(:pointer) }
}

Set<T: Key> is Argument {
  fn reading() -> Reading { :refused(:pointer) }
}

Map<K: Key, V> is Argument {
  fn reading() -> Reading { :refused(:pointer) }
}

// A pointer that may be null is still a pointer.
Optional<T: Argument> is Argument {
  fn reading() -> Reading {
    :refused(if T.reading() is :refused(:pointer) { :pointer } else { :not_an_integer })
  }
}

// A refined or distinct type narrows the type beneath it.
every wrapper of Argument is Argument {
  fn reading() -> Reading {
    for _part<F> in Self { return narrowed(F.reading(), Self.facts.rules) }
    panic("a wrapper has one part")
  }

  fn rules() -> List<Rule> {
    for _part<F> in Self { return F.rules() + Self.facts.rules }
    panic("a wrapper has one part")
  }
}

every other type is Argument {
  fn reading() -> Reading { :refused(:not_an_integer) }
}

fn signed(low: Int, high: Int) -> Reading { unnarrowed(Range { is_signed: true, low, high }) }

fn unsigned(high: u64) -> Reading { unnarrowed(Range { is_signed: false, low: 0, high }) }

fn unnarrowed(base: Range) -> Reading { :range(base, base) }
