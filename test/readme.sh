#!/bin/sh
# Follows README.md's advice in a user's programs.
. test/lib/user.sh

# Takes a title. The program on standard input has to build, and its `expect` lines have to pass.
works() {
  builds "$1"
  run stet test "$folder/main.stet" || fail "$1: its tests failed"
}

# Prints each piece of code in the second column of the table rows on standard input.
replacements() { cut -d '|' -f 3 | grep -o '`[^`]*`' | tr -d '`'; }

# The row's last replacement is the one for a ban.
works "a ban on a true boolean" <<END
import argrules/policies { Policy, allow, forbid }
data Anything {}
data On { flag: $(grep -F '| `Bool where it == true` |' README.md | replacements | tail -n 1) }
const policy = Policy([allow<Anything>(1), forbid<On>(1)])
expect "{policy.explain(1, [each(1, 2, 3, 255, 256), 0, 0, 0, 0, 0])}" == "forbidden by On"
expect "{policy.explain(1, [0; 6])}" == "allowed by Anything"
fn main() {}
END

# Prints the nth example, as a program that's inside this package.
example() {
  awk -v n="$1" '/^```stet/ { seen++; on = seen == n; next } /^```/ { on = 0 } on' README.md \
    | sed 's|^import os/|import |'
}

# Prints the indented lines that follow the nth example, which are what it should print.
shown() {
  awk -v n="$1" '/^```stet/ { seen++ } /^That prints:/ { on = seen == n; next } /^[^ ]/ { on = 0 }
    on && sub(/^    /, "")' README.md
}

for n in $(seq "$(grep -c '^```stet' README.md)"); do
  example "$n" | works "example $n"
  run "$folder/main" || fail "example $n: it didn't run"
  [ "$(cat "$folder/report")" = "$(shown "$n")" ] || fail "example $n: it printed this instead"
done

# A .tests file can't hold the last of these, since `stet fmt` would add the spaces.
works "the looser bounds that go unseen" <<'END'
import argrules/policies { Policy, allow, forbid }
data Anything {}
data Tight { value: u8 where it <= 5 }
data Computed { value: u8 where it <= 255 + 1 and it <= 5 }
data Unspaced { value: u8 where it<=256 and it<=5 }
test "the ban is the one with just the tighter bound" {
  policy = Policy([allow<Anything>(1), each(forbid<Computed>(1), forbid<Unspaced>(1))])
  expect "{policy}" == "{Policy([allow<Anything>(1), forbid<Tight>(1)])}"
}
fn main() {}
END

works "a ban for every descriptor" <<END
import argrules/policies { Policy, allow, forbid }
data Anything {}
$(grep '^data EveryFd ' README.md)
const policy = Policy([allow<Anything>(16), forbid<EveryFd>(16)])
test "no descriptor gets the request through" (fd: u64) {
  expect not policy.program(16).accepts([each(fd, 3, 1024, 0x1_0000_0003), 0x5412, 0, 0, 0, 0])
  expect policy.program(16).accepts([fd, 0x5413, 0, 0, 0, 0])
}
fn main() {}
END

# Each condition that the table of spellings says to write has to give a filter.
sed -n '/^| Instead of /,/^$/p' README.md | replacements | grep 'it [<=>]' | while read -r advice; do
  case $advice in *where*) field=$advice ;; *) field="u64 where $advice" ;; esac
  works "$advice" <<END
import argrules
data Call { value: $field }
const filter = argrules.generate<Call>()
fn main() { Console.print("{filter}") }
END
done
