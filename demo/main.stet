// Prints the filter for one system call and tries it, shows why another call has none, and then
// asks a policy about some calls.

import argrules
import argrules/policies { Policy, allow, forbid }

data Seek { flags: u64 where 0 <= it <= 7, offset: Int where it >= -4096, cookie: u64 }

data Write { descriptor: u32, buffer: [u8], label: Str }

// This is worked out by the build, which would stop if Seek were refused.
const seek_filter = argrules.generate<Seek>()

data Anything {}
data Inject { fd: i32, request: u32 where it == 0x5412 }

const sandbox = Policy([allow<Seek>(8), allow<Anything>(16), forbid<Inject>(16)])

fn try_seek(flags: u64, offset: Int) {
  is_accepted = seek_filter.accepts([flags, u64.wrap(offset), 0, 0, 0, 0])
  Console.print("seek({flags}, {offset}) is {if is_accepted { "accepted" } else { "rejected" }}")
}

fn main() {
  Console.print("{seek_filter}")
  try_seek(7, -4096)
  try_seek(7, -4097)
  try_seek(1 << 32, 0)

  _ = argrules.generate<Write>() catch refusal { Console.print("{refusal}") }

  Console.print("{sandbox.explain(8, [8, 0, 0, 0, 0, 0])}")
  Console.print("{sandbox.explain(16, [0, 0x5413, 0, 0, 0, 0])}")
  Console.print("{sandbox.explain(16, [0, 0x1_0000_5412, 0, 0, 0, 0])}")
}
