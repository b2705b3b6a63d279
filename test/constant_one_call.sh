#!/bin/sh
# A call with thousands of different shapes has to fit in the steps that Stet allows a constant.
. test/lib/large.sh

scattered='fd: i32 where 0 <= it <= $i, request: u32 where it == $((0x5400 + 7919 * i % 2500))'
has_length constant allow 2500 1 17501 "$scattered"
has_length constant forbid 2500 1 35002 "$scattered"
