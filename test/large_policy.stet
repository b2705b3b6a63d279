// Builds, runs, explains and prints a very large policy. It would take many minutes if any of those
// took time in proportion to the square of the number of entries.

import argrules/policies { Policy, allow, forbid }

type Small = i32 where -5 <= it <= 5

data Six { a: Small, b: Small, c: Small, d: Small, e: Small, f: Small }
data Ban { a: Small, b: Small, c: Small, d: Small, e: Small, f: i32 where it == -2 }
data Zero { a: Small, b: Small, c: Small, d: Small, e: Small, f: u8 where it == 0 }

const count = 20_000

fn main() {
  policy = Policy(
    List.filled_by(count, at => allow<Six>(u32(count - at)))
      + List.filled(count, allow<Zero>(0))
      + List.filled(count, allow<Six>(0))
      + List.filled(count, forbid<Ban>(0))
  )

  program = policy.program(0)
  short = Policy([allow<Six>(0), forbid<Ban>(0)])
  ensure(program.instructions == short.program(0).instructions, "a needless entry was kept")
  ensure(program.accepts([0; 6]), "an allowed call was rejected")
  ensure(not program.accepts([0, 0, 0, 0, 0, u64.wrap(-2)]), "a forbidden call was accepted")
  ensure(
    policy.explain(0, [9; 6]) is :no_shape_fits(misfits) and misfits.size == 2 * count,
    "an entry is missing from the explanation",
  )
  ensure("{policy}".count("call ") == count + 1, "a call is missing from the listing")
}

data Mistake { message: Text }

fn ensure(holds: Bool, message: Str) {
  if not holds { fail Mistake { message } }
}
