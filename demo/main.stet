// Prints the filter for one system call and tries it, and then shows why another call has none.

import argrules

data Seek { flags: u64 where 0 <= it <= 7, offset: Int where it >= -4096, cookie: u64 }

data Write { descriptor: u32, buffer: [u8], label: Str }

// This is worked out by the build, which would stop if Seek were refused.
const seek_filter = argrules.generate<Seek>()

fn try_seek(flags: u64, offset: Int) {
  is_accepted = seek_filter.accepts([flags, u64.wrap(offset), 0, 0, 0, 0])
  Console.print("seek({flags}, {offset}) is {if is_accepted { "accepted" } else { "rejected" }}")
}

fn main() {
  Console.print("{seek_filter}")
  try_seek(7, -4096)
  try_seek(7, -4097)
  try_seek(1 << 32, 0)

  _ = argrules.generate<Write>() catch refusal { Console.print("{refusal}") }
}
