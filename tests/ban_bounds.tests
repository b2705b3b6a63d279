// Bans with a bound that their field's type can't hold, as a user of the package would write them.

import argrules
import argrules/policies { Entry, Policy, allow, forbid }
import ./helpers { answer, refusal_of }
import ./samples { Anything, One, Open }

data Ioctl { request: i32 where 0x4000_0000 <= it <= 0xbfff_ffff }
data UnsignedIoctl { request: u32 where 0x4000_0000 <= it <= 0xbfff_ffff }

test "a ban whose range runs past its type is refused" {
  expect "{refusal_of([allow<Anything>(16), forbid<Ioctl>(16)])}"
    == "call 16: can't forbid Ioctl: request has a bound outside its type"
  expect refusal_of([allow<Anything>(16), forbid<Ioctl>(16)]).problems
    == [:bound_outside_type(16, "Ioctl", ["request"])]
}

test "the same range on a type that holds it stops the request, sign-extended or not" {
  policy = Policy([allow<Anything>(16), forbid<UnsignedIoctl>(16)])
  request = each(0x8004_5430, Int.wrap(u64(0xffff_ffff_8004_5430)))
  expect answer(policy, 16, [request]) == "forbidden by UnsignedIoctl"
  expect answer(policy, 16, [0x5413]) == "allowed by Anything"
}

data Root { uid: u32 where -1 <= it <= 0, gid: u64 where -1 <= it <= 0 }
data Both { uid: u32 where -1 <= it <= 0, path: Str }

test "each such field is named, among the refused shapes, unless its shape can't be filtered" {
  expect "{refusal_of([forbid<Root>(105), allow<Open>(2), forbid<Both>(2)])}" == """
    call 105: can't forbid Root: uid has a bound outside its type; gid has a bound outside its type
    call 2: can't filter Open: path is a pointer, a slice or a borrow, which a filter can't follow
    call 2: can't filter Both: path is a pointer, a slice or a borrow, which a filter can't follow
    call 105: has no allowed shape
    """
}

test "an allowed shape may have a bound outside its type" {
  policy = Policy([allow<Root>(105)])
  expect policy.program(105).instructions == argrules.generate<Root>().instructions
  expect policy.program(105).instructions.size == 6
  expect answer(policy, 105, [0, 0]) == "allowed by Root"
  expect answer(policy, 105, [0xffff_ffff, 0]) == "no shape fits: uid of Root"
  expect answer(policy, 105, [0, -1]) == "no shape fits: gid of Root"
}

// The ban alone, or after one that makes it needless.
fn entries_with(ban: Entry) -> List<Entry> {
  if each(false, true) {
    [allow<Anything>(0), forbid<Anything>(0), ban]
  } else {
    [allow<Anything>(0), ban]
  }
}

type Below256 = u8 where it < 256
type AboveMinusOne = u32 where it > -1
type AtMostFive = u32 where it <= 5
type WholeI8 = i8 where -128 <= it <= 127
type WholeU64 = u64 where it <= 0xffff_ffff_ffff_ffff
type WholeInt = Int where -0x8000_0000_0000_0001 < it < 0x8000_0000_0000_0000

test "a ban may reach the very edge of its type" {
  ban = each(
    forbid<One<Below256>>(0),
    forbid<One<AboveMinusOne>>(0),
    forbid<One<AtMostFive>>(0),
    forbid<One<WholeI8>>(0),
    forbid<One<WholeU64>>(0),
    forbid<One<WholeInt>>(0),
  )

  expect answer(Policy(entries_with(ban)), 0, [5]).starts_with("forbidden")
}

type AtMost256 = u8 where it <= 256
type FromMinus129 = i8 where it >= -129
type PastInt = Int where it <= 0x8000_0000_0000_0000
type PastU64 = u64 where it <= 0x1_0000_0000_0000_0000
type Above255 = u8 where it > 255
type BelowZero = u32 where it < 0

test "a ban one step past the edge is refused, even if it's needless" {
  ban = each(
    forbid<One<AtMost256>>(0),
    forbid<One<FromMinus129>>(0),
    forbid<One<PastInt>>(0),
    forbid<One<PastU64>>(0),
    forbid<One<Above255>>(0),
    forbid<One<BelowZero>>(0),
  )

  expect "{refusal_of(entries_with(ban))}"
    == "call 0: can't forbid One: value has a bound outside its type"
}

type Uid = u32 where it >= -1
type SmallUid = Uid where it <= 9

data OnType { uid: Uid where it == 0 }
data OnDeeperType { uid: SmallUid where it == 0 }
data OnRecord { uid: u32 where it == 0 } where uid >= -1
data OnField { uid: u32 where it >= -1 } where uid == 0

test "a bound counts wherever it's written, even beside a tighter one" {
  (ban, shape) = each(
    (forbid<OnType>(0), "OnType"),
    (forbid<OnDeeperType>(0), "OnDeeperType"),
    (forbid<OnRecord>(0), "OnRecord"),
    (forbid<OnField>(0), "OnField"),
  )

  expect "{refusal_of(entries_with(ban))}"
    == "call 0: can't forbid {shape}: uid has a bound outside its type"
}

data Several { a: u8, b: Uid where it <= 1 << 32, c: Int } where b > -9, c <= 256, a <= 256

test "a field is named once, in field order, and a repeated entry gets a line each time" {
  entries = [allow<Anything>(1), forbid<Several>(1), forbid<(u8, Uid)>(1), forbid<Several>(1)]
  expect "{refusal_of(entries)}" == """
    call 1: can't forbid Several: a has a bound outside its type; b has a bound outside its type
    call 1: can't forbid a tuple: 1 has a bound outside its type
    call 1: can't forbid Several: a has a bound outside its type; b has a bound outside its type
    """
}

type LooserFirst = u32 where it >= -1 and it == 0
type LooserLast = u8 where it <= 5 and it <= 256
type Chained = u32 where -1 <= it == 0
type Reversed = u8 where (0x101 > it) and (it <= 5)
type Open256 = u8 where it < 0b1_0000_0001 and it < 9
type OpenMinus = i8 where it > -(0o202) and it >= 0
type FarBelow = i32 where it >= -0x8000_0000_0000_0000 and it >= 0

data Joined { value: u32 } where @value >= -1 and @value == 0
data JoinedBySelf { value: u32 } where @value >= -1 and value == 0

test "a bound counts beside a tighter one in the same condition" {
  ban = each(
    forbid<One<LooserFirst>>(0),
    forbid<One<LooserLast>>(0),
    forbid<One<Chained>>(0),
    forbid<One<Reversed>>(0),
    forbid<One<Open256>>(0),
    forbid<One<OpenMinus>>(0),
    forbid<One<FarBelow>>(0),
    forbid<Joined>(0),
    forbid<JoinedBySelf>(0),
  )

  expect refusal_of(entries_with(ban)).problems is [:bound_outside_type(0, _, ["value"])]
}

const page = 4096

type Edges = u8 where it > -1 and it < 256 and 256 > it and -1 < it and it <= 5

type Computed = u8
  where it <= 256 - 1 and it <= (512) >> 2 and 300 - 100 >= it and it <= min(300, 9)

type Chosen = u8 where it <= (if page > 300 and 300 < page and page > -1 { 9 } else { 7 })

test "a number that isn't itself a bound beyond the type doesn't refuse a ban" {
  ban = each(forbid<One<Edges>>(0), forbid<One<Computed>>(0), forbid<One<Chosen>>(0))
  expect answer(Policy(entries_with(ban)), 0, [5]).starts_with("forbidden")
}

const no_user = -1

type FromNoUser = u32 where no_user <= it <= 0
type UnreadLooser = u32 where it >= no_user and it == 0
type Zero = u32 where it == 0

test "a named constant counts as a bound, unless a tighter one hides it" {
  expect "{refusal_of([allow<Anything>(1), forbid<One<FromNoUser>>(1)])}"
    == "call 1: can't forbid One: value has a bound outside its type"

  hidden = Policy([allow<Anything>(1), forbid<One<UnreadLooser>>(1)])
  expect "{hidden}" == "{Policy([allow<Anything>(1), forbid<One<Zero>>(1)])}"
  expect hidden.program(1).instructions.size == 6
}

data Seven { a: u8 where it <= 256, b: u8, c: u8, d: u8, e: u8, f: u8, g: u8 }
data Pair { a: u8 where it <= 256, b: u8 } where a < b

test "a ban that can't be filtered for its size or its own rule is refused for that alone" {
  expect "{refusal_of([allow<Anything>(1), forbid<Seven>(1), forbid<Pair>(1)])}" == """
    call 1: can't filter Seven: g comes after the last of the 6 registers
    call 1: can't filter Pair: the rule `a < b` isn't a constant range on one field
    """
}
