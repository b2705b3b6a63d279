#!/bin/sh
# Tens of thousands of entries have to fit in the steps that Stet allows a constant.
. test/lib/large.sh

commands='fd: Int where 0 <= it <= 1023, cmd: u64 where it == $i'
has_length constant allow 200 300 1399 "$commands"
has_length constant allow 50 1600 349 "$commands"
