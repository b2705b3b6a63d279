#!/bin/sh
# A policy that's too large for a constant can be made when the program runs.
. test/lib/large.sh

has_length main allow 450 600 3149 'fd: Int where 0 <= it <= 1023, cmd: u64 where it == $i'
