#!/bin/sh
# A user's project proves the package's claims again where it relies on them, and a proof that's
# found here isn't always found there. `must not panic` relies on the most.
. test/lib/user.sh

package=$PWD
run stet new "$folder/sandbox" tool empty || fail "the project wasn't created"
cd "$folder/sandbox"
run stet add "$package" os/argrules || fail "the package wasn't added"

cat > src/main.stet <<'END'
must not panic

import os/argrules
import os/argrules/policies { Policy, allow, forbid }

data Seek { flags: u64 where it <= 7, offset: Int where it >= -4096 }
data Anything {}
data Inject { fd: i32, request: u32 where it == 0x5412 }

fn main() {
  filter = argrules.generate<Seek>()
  Console.print("{filter.accepts([7, 0, 0, 0, 0, 0])}")
  policy = Policy([allow<Anything>(16), forbid<Inject>(16)])
  Console.print("{policy.explain(16, [0, 0x5412, 0, 0, 0, 0])}")
}
END

# Without --fresh, proofs that were cached for the package itself could hide a failure.
run stet prove --fresh || fail "the project wasn't proved"
