#!/bin/sh
# A constant has to hold 60,000 entries whose shapes differ in these ways, since comparing them is
# what uses up its steps. Except in the last case, no entry is needless.
. test/lib/large.sh

# Each field is wider than some shapes', and narrower than the rest's.
has_length constant allow 200 300 1001 'a: u32 where it <= $i, b: u32 where it <= $((200 - i))'

# Only the last field tells the shapes apart, and the others vary too.
has_length constant forbid 200 300 3800 'a: u8 where it <= $((i * 7 % 200)),
  b: u8 where it <= $((i * 31 % 200)), c: u8 where it <= $((i * 53 % 200)),
  d: u8 where it == $((i * 79 % 200))'

# Each register has fields of several types.
type_of() { echo i32 u32 Int u64 | cut -d ' ' -f $(($1 + 1)); }
has_length constant forbid 200 300 2219 'a: $(type_of $((i % 4))) where 0 <= it <= $i,
  b: $(type_of $((i % 3))) where it == $((i * 79 % 200))'

# Most entries are repeats, as they are where lists overlap.
has_length constant allow 200 300 163 'a: u8 where it == $((i % 5)), b: u8 where it == $((i % 4))'
