// Policies with needless entries, as a user of the package would write them.

import argrules
import argrules/machine { Instruction }
import argrules/policies { Entry, Policy, allow, forbid }
import ./helpers { answer, refusal_of }
import ./samples { Anything, File, GetFd, Inject, Many, NoFile, Open, SetFd, Std }

data Small { fd: u32 where it <= 2 }

fn instructions_of(entries: [Entry], call: u32) -> List<Instruction> {
  policy = Policy(entries)
  policy.program(call).instructions
}

test "a needless entry isn't in the program, but is still in explanations" {
  policy = Policy([allow<Std>(9), allow<File>(9), allow<Std>(9)])
  expect answer(policy, 9, [1]) == "allowed by Std"
  expect answer(policy, 9, [1024]) == "no shape fits: fd of Std, fd of File, fd of Std"
  expect "{policy}" == """
    call 9:
    0: if r0.high > 0x00000000 jump to 3
    1: if r0.low > 0x000003ff jump to 3
    2: accept
    3: reject
    """
}

const repetitive = Policy(List.filled(200, allow<GetFd>(300)) + [allow<SetFd>(300)])

test "a shape that's repeated in a constant is compared once" {
  expect repetitive.program(300).instructions.size == 17
  expect repetitive.program(300).instructions
    == instructions_of([allow<GetFd>(300), allow<SetFd>(300)], 300)
}

test "a wider entry covers earlier ones, but only in its own call" {
  policy = Policy([allow<GetFd>(72), allow<Small>(72), allow<File>(72), allow<Std>(73)])
  expect policy.program(72).instructions == argrules.generate<File>().instructions
  expect policy.program(73).instructions == argrules.generate<Std>().instructions
  expect answer(policy, 72, [2, 1]) == "allowed by GetFd"
}

test "of entries that cover each other, the first is kept" {
  kept = instructions_of([allow<Std>(5), allow<NoFile>(5), allow<Small>(5)], 5)
  expect kept == instructions_of([allow<Std>(5), allow<NoFile>(5)], 5)
  expect kept != instructions_of([allow<NoFile>(5), allow<Small>(5)], 5)
}

data Every { pid: Int where it == -1 }

test "a wider ban covers a narrower one" {
  policy = Policy([allow<Anything>(62), forbid<Every>(62), forbid<Many>(62)])
  expect answer(policy, 62, [-1]) == "forbidden by Every"
  expect answer(policy, 62, [0]) == "forbidden by Many"
  expect answer(policy, 62, [1]) == "allowed by Anything"
  expect "{policy}" == """
    call 62:
    0: if signed r0.high > 0 jump to 4
    1: if signed r0.high < 0 jump to 3
    2: if r0.low > 0x00000000 jump to 4
    3: reject
    4: accept
    5: reject
    """
}

data Tty { fd: i32, request: u32 where 0x5400 <= it <= 0x54ff }

test "a ban on a narrow field covers another of the same width" {
  policy = Policy([allow<Anything>(16), forbid<Inject>(16), forbid<Tty>(16), forbid<Inject>(16)])
  expect policy.program(16).instructions.size == 8
  expect policy.program(16).instructions
    == instructions_of([allow<Anything>(16), forbid<Tty>(16)], 16)
  expect answer(policy, 16, [0, 0x5412]) == "forbidden by Inject"
  expect answer(policy, 16, [0, 0x5413]) == "forbidden by Tty"
  expect answer(policy, 16, [0, 0x5500]) == "allowed by Anything"
}

data WideTty { fd: Int, request: u64 where 0x5400 <= it <= 0x54ff }

test "a ban on a 64-bit field doesn't cover one that stops upper bits too" {
  entries = [allow<Anything>(16), forbid<WideTty>(16), forbid<Inject>(16)]
  policy = Policy(if each(false, true) { entries.reversed() } else { entries.list() })
  expect answer(policy, 16, [0, 0x1_0000_5412]) == "forbidden by Inject"
  expect answer(policy, 16, [0, 0x5413]) == "forbidden by WideTty"
  expect instructions_of([allow<Anything>(16), forbid<WideTty>(16), forbid<Tty>(16)], 16)
    == instructions_of([allow<Anything>(16), forbid<Tty>(16)], 16)
}

data First { fd: Int where 0 <= it <= 9 }
data Second { fd: Int where 10 <= it <= 19 }
data Across { fd: Int where 5 <= it <= 14 }

test "one entry has to do the covering alone" {
  expect instructions_of([allow<First>(1), allow<Second>(1), allow<Across>(1)], 1).size == 14
}

test "a refused entry is refused beside one that allows anything" {
  expect "{refusal_of([allow<Anything>(2), allow<Open>(2)])}"
    == "call 2: can't filter Open: path is a pointer, a slice or a borrow, which a filter can't follow"
}
