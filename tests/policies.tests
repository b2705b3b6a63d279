// Policies, as a user of the package would write them.

import argrules
import argrules/machine { Registers }
import argrules/policies { Entry, Policy, Refusal, allow }

type Descriptor = Int where 0 <= it <= 1023

data Anything {}
data Flags { flags: u64 where it <= 7 }
data GetFd { fd: Descriptor, cmd: u64 where it == 1 }
data SetFd { fd: Descriptor, cmd: u64 where it == 2, arg: u64 where 0 <= it <= 1 }

// The registers for a call with these arguments, sign-extended, and 0 in the rest.
fn registers_for(arguments: [Int]) -> Registers {
  var registers: Registers = [0; 6]
  for at, argument in arguments { registers[at] = u64.wrap(argument) }
  registers
}

fn accepts(policy: Policy, call: u32, arguments: [Int]) -> Bool {
  policy.program(call).accepts(registers_for(arguments))
}

const fcntl = Policy([allow<GetFd>(72), allow<SetFd>(72)])

test "a call gets through in either of its shapes" {
  expect accepts(fcntl, 72, [3, 1, 99])
  expect accepts(fcntl, 72, [3, 2, 1])
  expect not accepts(fcntl, 72, [3, 2, 2])
  expect not accepts(fcntl, 72, [1024, 1, 0])
}

test "a call that isn't listed never gets through" (registers: Registers) {
  expect not fcntl.program(73).accepts(registers)
}

data NoFile { fd: Int where it == -1 }
data File { fd: Descriptor }
data Std { fd: Int where 0 <= it <= 2 }

test "shapes may overlap" {
  policy = Policy([allow<NoFile>(9), allow<File>(9), allow<Std>(9)])
  expect accepts(policy, 9, [-1])
  expect accepts(policy, 9, [each(0, 1023)])
  expect not accepts(policy, 9, [each(-2, 1024, 0xffff_ffff)])
}

data Nothing { fd: Descriptor, mode: u8 where 1 <= it <= 0 }

test "a call with one allowed shape gets that record's own filter" {
  policy = Policy([allow<SetFd>(0), allow<Anything>(1), allow<Nothing>(2)])
  expect policy.program(0).instructions == argrules.generate<SetFd>().instructions
  expect policy.program(1).instructions == argrules.generate<Anything>().instructions
  expect policy.program(2).instructions == argrules.generate<Nothing>().instructions
}

test "a shape that nothing fits doesn't hide the next one" {
  policy = Policy([allow<Nothing>(0), allow<Std>(0), allow<Nothing>(0)])
  expect accepts(policy, 0, [2])
  expect not accepts(policy, 0, [3])
}

test "a policy prints its calls lowest first" {
  expect "{Policy([allow<Anything>(4_294_967_295), allow<Flags>(8)])}" == """
    call 8:
    0: if r0.high > 0x00000000 jump to 3
    1: if r0.low > 0x00000007 jump to 3
    2: accept
    3: reject
    call 4294967295:
    0: accept
    1: reject
    """
}

test "a policy may have no entries" {
  policy = Policy([])
  expect "{policy}" == ""
  expect not accepts(policy, 0, [])
}

const large = Policy(
  List.filled_by(300, call => allow<Flags>(u32(call)))
    + List.filled(200, allow<GetFd>(300))
    + [allow<SetFd>(300)]
)

test "a constant can hold hundreds of calls, and hundreds of shapes for one" {
  expect accepts(large, 299, [7])
  expect not accepts(large, 299, [8])
  expect accepts(large, 300, [3, 2, 1])
}

data Open { path: Str }
data Write { fd: Descriptor, buf: [u8] }

fn refusal_of(entries: [Entry]) -> Refusal {
  _ = Policy(entries) catch refusal { return refusal }
  panic("the policy wasn't refused")
}

fn pointer_in(call: u32, record: Str, field: Str) -> policies.Problem {
  :refused_shape(call, argrules.Refusal { record, problems: [:field(field, :pointer)] })
}

test "each refused entry is reported in the order given, even if it's a repeat" {
  refusal = refusal_of([allow<Open>(2), allow<Flags>(2), allow<Write>(1), allow<Open>(2)])
  open = pointer_in(2, "Open", "path")
  expect refusal.problems == [open, pointer_in(1, "Write", "buf"), open]
  expect "{refusal}" == """
    call 2: can't filter Open: path is a pointer, a slice or a borrow, which a filter can't follow
    call 1: can't filter Write: buf is a pointer, a slice or a borrow, which a filter can't follow
    call 2: can't filter Open: path is a pointer, a slice or a borrow, which a filter can't follow
    """
}
