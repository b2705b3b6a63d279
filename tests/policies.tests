// Policies, as a user of the package would write them.

import argrules
import argrules/machine { Registers }
import argrules/policies { Misfit, Policy, allow, forbid }
import ./helpers { answer, refusal_of, registers_for }
import ./samples { Anything, Descriptor, File, GetFd, Inject, Many, NoFile, One, Open, SetFd, Std }

data Flags { flags: u64 where it <= 7 }

const fcntl = Policy([allow<GetFd>(72), allow<SetFd>(72)])

test "a call gets through in either of its shapes" {
  expect answer(fcntl, 72, [3, 1, 99]) == "allowed by GetFd"
  expect answer(fcntl, 72, [3, 2, 1]) == "allowed by SetFd"
  expect answer(fcntl, 72, [3, 2, 2]) == "no shape fits: cmd of GetFd, arg of SetFd"
  expect answer(fcntl, 72, [1024, 1, 0]) == "no shape fits: fd of GetFd, fd of SetFd"
}

test "a call that isn't listed never gets through" (registers: Registers) {
  expect not fcntl.program(73).accepts(registers)
  expect "{fcntl.explain(73, registers)}" == "call 73 isn't listed"
}

test "code can take an explanation apart" {
  expect fcntl.explain(73, [0; 6]) == :unlisted(73)
  expect fcntl.explain(72, registers_for([3, 1])) == :allowed("GetFd")
  expect fcntl.explain(72, registers_for([3, 2, 2])) == :no_shape_fits([
    Misfit { field: "cmd", shape: "GetFd" },
    Misfit { field: "arg", shape: "SetFd" },
  ])
  expect Policy([allow<Flags>(0), forbid<Anything>(0)]).explain(0, [0; 6]) == :forbidden("Anything")
}

test "an explanation names a tuple as a refusal does, and repeats an entry that's repeated" {
  policy = Policy(List.filled(2, allow<(Int, u8)>(0)))
  expect answer(policy, 0, [0, 255]) == "allowed by a tuple"
  expect answer(policy, 0, [0, 256]) == "no shape fits: 1 of a tuple, 1 of a tuple"
}

test "shapes may overlap" {
  policy = Policy([allow<NoFile>(9), allow<File>(9), allow<Std>(9)])
  expect answer(policy, 9, [-1]) == "allowed by NoFile"
  expect answer(policy, 9, [each(0, 1023)]) == "allowed by File"
  expect answer(policy, 9, [each(-2, 1024, 0xffff_ffff)])
    == "no shape fits: fd of NoFile, fd of File, fd of Std"
}

test "two shapes may have the same name" {
  policy = Policy([allow<One<u8>>(1), allow<One<i8>>(1)])
  expect answer(policy, 1, [each(255, -1)]) == "allowed by One"
  expect answer(policy, 1, [256]) == "no shape fits: value of One, value of One"
}

data Nothing { fd: Descriptor, mode: u8 where 1 <= it <= 0 }

test "a call with one allowed shape gets that record's own filter" {
  policy = Policy([allow<SetFd>(0), allow<Anything>(1), allow<Nothing>(2)])
  expect policy.program(0).instructions == argrules.generate<SetFd>().instructions
  expect policy.program(1).instructions == argrules.generate<Anything>().instructions
  expect policy.program(2).instructions == argrules.generate<Nothing>().instructions
}

test "a shape that nothing fits doesn't hide the next one" {
  policy = Policy([allow<Nothing>(0), allow<Std>(0), allow<Nothing>(0)])
  expect answer(policy, 0, [2]) == "allowed by Std"
  expect answer(policy, 0, [3]) == "no shape fits: mode of Nothing, fd of Std, mode of Nothing"
}

test "a ban holds whatever is in the upper bits, and whichever entry comes first" {
  entries = [allow<Anything>(16), forbid<Inject>(16)]
  policy = Policy(if each(false, true) { entries.reversed() } else { entries.list() })
  expect answer(policy, 16, [0, 0x5411]) == "allowed by Anything"
  expect answer(policy, 16, [0, 0x5413]) == "allowed by Anything"
  expect answer(policy, 16, [0x1_0000_0000, 0x5413]) == "allowed by Anything"
  expect answer(policy, 16, [0, 0x5412]) == "forbidden by Inject"
  expect answer(policy, 16, [0x1_0000_0000, 0x5412]) == "forbidden by Inject"
  expect answer(policy, 16, [0, 0x1_0000_5412]) == "forbidden by Inject"
  expect answer(policy, 16, [0, 0x1_0000_5413]) == "forbidden by Inject"
}

test "a ban's listing checks the type beneath a field, and then its range" {
  expect "{Policy([allow<Anything>(1), forbid<Inject>(1)]).program(1)}" == """
    0: if r1.high > 0x00000000 jump to 5
    1: if r1.high > 0x00000000 jump to 3
    2: if r1.low < 0x00005412 jump to 6
    3: if r1.high > 0x00000000 jump to 6
    4: if r1.low > 0x00005412 jump to 6
    5: reject
    6: accept
    7: reject
    """
}

data NarrowKill { pid: i32 where it == 5 }

test "a ban on an i32 stops a negative value that isn't sign-extended" {
  policy = Policy([allow<Anything>(1), forbid<NarrowKill>(1)])
  expect answer(policy, 1, [each(5, 0xffff_ffff, 0x1_0000_0006)]) == "forbidden by NarrowKill"
  expect answer(policy, 1, [each(6, -1)]) == "allowed by Anything"
}

data Flag { on: Bool }

test "a ban on a Bool with no range stops every value" {
  policy = Policy([allow<Anything>(1), forbid<Flag>(1)])
  expect answer(policy, 1, [each(0, 1, 2, -1)]) == "forbidden by Flag"
}

data NamedInject { fd: Descriptor, request: u32 where it == 0x5412 }

test "a named type brings its own range and width to a ban, and a plain one covers every value" {
  named = Policy([allow<Anything>(16), forbid<NamedInject>(16)])
  expect answer(named, 16, [3, 0x5412]) == "forbidden by NamedInject"
  expect answer(named, 16, [each(1024, 0x1_0000_0003), 0x5412]) == "allowed by Anything"

  plain = Policy([allow<Anything>(16), forbid<Inject>(16)])
  expect answer(plain, 16, [each(3, 1024, 0x1_0000_0003), 0x5412]) == "forbidden by Inject"
}

data Kill { pid: Int where it >= 0 }
data Low { pid: Int where -1 <= it <= 1 }

test "a ban on a 64-bit field covers just its range" {
  policy = Policy([allow<Kill>(62), forbid<Many>(62), forbid<Low>(62)])
  expect answer(policy, 62, [each(2, 0x1_0000_0001)]) == "allowed by Kill"
  expect answer(policy, 62, [1]) == "forbidden by Low"
  expect answer(policy, 62, [each(0, -1, -5)]) == "forbidden by Many"
}

test "a ban on an empty range catches only what's outside the type" {
  policy = Policy([allow<Anything>(0), forbid<Nothing>(0)])
  expect answer(policy, 0, [3, each(0, 1, 255)]) == "allowed by Anything"
  expect answer(policy, 0, [3, each(-1, 256)]) == "forbidden by Nothing"
  expect answer(policy, 0, [1024, 256]) == "allowed by Anything"
}

test "a ban with no fields stops its own call, and no other" (registers: Registers) {
  policy = Policy([allow<Anything>(0), forbid<Anything>(0), allow<Anything>(1)])
  expect not policy.program(0).accepts(registers)
  expect policy.program(1).accepts(registers)
}

test "a policy prints its calls lowest first" {
  expect "{Policy([allow<Anything>(4_294_967_295), allow<Flags>(8)])}" == """
    call 8:
    0: if r0.high > 0x00000000 jump to 3
    1: if r0.low > 0x00000007 jump to 3
    2: accept
    3: reject
    call 4294967295:
    0: accept
    1: reject
    """
}

test "a policy may have no entries" {
  policy = Policy([])
  expect "{policy}" == ""
  expect answer(policy, 0, []) == "call 0 isn't listed"
}

const large = Policy(
  List.filled_by(300, call => allow<Flags>(u32(call)))
    + List.filled(200, allow<GetFd>(300))
    + [allow<SetFd>(300)]
)

test "a constant can hold hundreds of calls, and hundreds of entries for one" {
  expect answer(large, 299, [7]) == "allowed by Flags"
  expect answer(large, 299, [8]) == "no shape fits: flags of Flags"
  expect answer(large, 300, [3, 2, 1]) == "allowed by SetFd"
}

data Write { fd: Descriptor, buf: [u8] }

fn pointer_in(call: u32, record: Str, field: Str) -> policies.Problem {
  :refused_shape(call, argrules.Refusal { record, problems: [:field(field, :pointer)] })
}

test "each refused entry is reported in the order given, even if it's a repeat" {
  refusal = refusal_of([allow<Open>(2), allow<Flags>(2), allow<Write>(1), allow<Open>(2)])
  open = pointer_in(2, "Open", "path")
  expect refusal.problems == [open, pointer_in(1, "Write", "buf"), open]
  expect "{refusal}" == """
    call 2: can't filter Open: path is a pointer, a slice or a borrow, which a filter can't follow
    call 1: can't filter Write: buf is a pointer, a slice or a borrow, which a filter can't follow
    call 2: can't filter Open: path is a pointer, a slice or a borrow, which a filter can't follow
    """
}

test "the refused entries come first, and then each call with no allowed shape, lowest first" {
  refusal = refusal_of([forbid<Low>(62), allow<Open>(2), allow<GetFd>(72), forbid<Write>(1)])
  expect refusal.problems == [
    pointer_in(2, "Open", "path"),
    pointer_in(1, "Write", "buf"),
    :no_allowed_shape(1),
    :no_allowed_shape(62),
  ]

  expect "{refusal}" == """
    call 2: can't filter Open: path is a pointer, a slice or a borrow, which a filter can't follow
    call 1: can't filter Write: buf is a pointer, a slice or a borrow, which a filter can't follow
    call 1: has no allowed shape
    call 62: has no allowed shape
    """
}

test "a call with several bans and nothing allowed is reported once" {
  refusal = refusal_of([forbid<Low>(62), allow<Kill>(61), forbid<Many>(62)])
  expect refusal.problems == [:no_allowed_shape(62)]
}

test "an allowed entry counts as one even if its shape is refused" {
  expect refusal_of([forbid<Low>(2), allow<Open>(2)]).problems == [pointer_in(2, "Open", "path")]
}
