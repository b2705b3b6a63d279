#!/bin/sh
# Some uses of `generate` and of a policy must not compile, mostly because the package couldn't see all
# of a record's ranges. Each case is a user's program, which has to be refused for the reason given.
. test/lib/user.sh

# Asks for the filter of a record `Call`, which standard input declares.
prove_call() {
  {
    echo 'import argrules'
    cat
    echo 'fn main() { Console.print("{argrules.generate<Call>()}") }'
  } > "$folder/call.stet"
  run stet prove "$folder/call.stet"
}

# Takes a title, and the words that the error has to contain.
is_refused() {
  if prove_call; then fail "$1: it compiled"; fi
  grep -qF "$2" "$folder/report" || fail "$1: the error doesn't say \"$2\""
}

# Without this case, a mistake in the script's own program could pass for a refusal.
prove_call <<'END' || fail "a plain record: it didn't compile"
data Call { flags: Int where 0 <= it <= 7 }
END

unclaimed="doesn't meet the trait \`fields.Unclaimed\`"

is_refused "a claim on a read-only field" "$unclaimed" <<'END'
pub type Call { pub readonly flags: Int }
  claim 0 <= @flags <= 7
END

is_refused "a claim on a private field" "$unclaimed" <<'END'
type Call { pub descriptor: u32, flags: Int }
  claim 0 <= @flags <= 7
END

is_refused "a refinement of a whole record" "doesn't have that shape" <<'END'
data Plain { flags: Int }
type Call = Plain where 0 <= it.flags <= 7
END

is_refused "a refinement of a whole tuple" "doesn't have that shape" <<'END'
type Call = (Int, Int) where 0 <= it.0 <= 7
END

cat > "$folder/other.stet" <<'END'
type Descriptor = distinct Int where 0 <= it < 1024
pub data Close { descriptor: Descriptor }
END

is_refused "another module's private distinct type" "can't name \`other.Descriptor\`" <<'END'
import ./other
type Call = other.Close
END

is_refused "a range that no value meets" "never-holds" <<'END'
data Call { mode: u8 where 1 <= it <= 0 }
END

is_refused "a refusal in a constant" "can't filter Call: buffer is a pointer" <<'END'
data Call { buffer: [u8] }
const filter = argrules.generate<Call>()
END

is_refused "a user's own reading for a pointer" "private to its package" <<'END'
import argrules/fields
data Buffer { bytes: [u8] }
Buffer is fields.Argument { fn reading() -> fields.Reading { :refused(:no_register) } }
data Call { buffer: Buffer }
END

is_refused "a refused policy in a constant" "call 62: has no allowed shape" <<'END'
import argrules/policies { Policy, allow, forbid }
data Call { pid: Int }
data Open { path: Str }
const sandbox = Policy([forbid<Call>(62), allow<Open>(2)])
END

is_refused "a ban past its type in a constant" \
  "call 16: can't forbid Call: request has a bound outside its type" <<'END'
import argrules/policies { Policy, allow, forbid }
data Anything {}
data Call { request: i32 where 0x4000_0000 <= it <= 0xbfff_ffff }
const sandbox = Policy([allow<Anything>(16), forbid<Call>(16)])
END

is_refused "a call number past the last" "4294967296" <<'END'
import argrules/policies { Policy, allow }
data Call { pid: Int }
const sandbox = Policy([allow<Call>(4294967296)])
END

is_refused "a ban with a claim" "$unclaimed" <<'END'
import argrules/policies { forbid }
data Call { pid: Int }
pub type Ban { pub readonly pid: Int }
  claim @pid <= 0
const entry = forbid<Ban>(62)
END
