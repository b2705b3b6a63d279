# argrules
This package is for people who write sandboxes for our operating system. A sandbox limits the arguments that a program may pass to each system call, by giving the kernel a small program, called a filter, that accepts or rejects the call.

Filters run on the [filter machine](#the-filter-machine), which sees a call's six 64-bit argument registers. It can only compare half of a register with a 32-bit constant, and it can't follow a pointer, so a filter is easy to get wrong by hand. Here you describe the arguments as a record, with a range on each field, and the package writes the filter. A policy joins many such records, allowed or forbidden, for a whole sandbox.

Add the package to your project with `stet add DIR os/argrules`, where DIR is this folder.

## Making a filter
Declare a record with one field for each argument, and pass it to `generate`. The filter accepts a call exactly when every argument is within its field's range.

```stet
import os/argrules

data Seek {
  flags: u64 where 0 <= it <= 7,  // register 0
  offset: Int where it >= -4096,  // register 1
  cookie: u64,  // register 2, which may hold anything
}

const seek_filter = argrules.generate<Seek>()

expect seek_filter.accepts([7, u64.wrap(-4096), 0, 0, 0, 0])
expect not seek_filter.accepts([8, 0, 0, 0, 0, 0])

fn main() { Console.print("{seek_filter}") }
```
That prints:

    0: if r0.high > 0x00000000 jump to 6
    1: if r0.low > 0x00000007 jump to 6
    2: if signed r1.high < -1 jump to 6
    3: if signed r1.high > -1 jump to 5
    4: if r1.low < 0xfffff000 jump to 6
    5: accept
    6: reject

If a field can't be filtered, as a pointer can't, you get no filter, and the [refusal](#why-a-record-is-refused) names each such field.

## Making a policy
A policy is a list of entries. Each entry has a call number, which is a `u32`, and a record, which is called its shape. The entry either allows that shape or forbids it, and one that forbids is called a ban. Numbers and shapes may repeat.

```stet
import os/argrules/policies { Policy, allow, forbid }

data NoFile { fd: Int where it == -1 }
data File { fd: Int where 0 <= it <= 1023 }
data Anything {}
data Inject { fd: i32, request: u32 where it == 0x5412 }

const sandbox = Policy([allow<NoFile>(9), allow<File>(9), allow<Anything>(16), forbid<Inject>(16)])

expect sandbox.program(9).accepts([1023, 0, 0, 0, 0, 0])
expect sandbox.program(16).accepts([0, 0x5413, 0, 0, 0, 0])
expect not sandbox.program(16).accepts([0, 0x5412, 0, 0, 0, 0])
expect sandbox.explain(16, [0, 0x1_0000_5412, 0, 0, 0, 0]) == :forbidden("Inject")

fn main() {
  Console.print("{sandbox.explain(9, [3, 0, 0, 0, 0, 0])}")
  Console.print("{sandbox.explain(9, [1024, 0, 0, 0, 0, 0])}")
  Console.print("{sandbox.explain(16, [0, 0x5412, 0, 0, 0, 0])}")
  Console.print("{sandbox.explain(17, [0, 0, 0, 0, 0, 0])}")
}
```
That prints:

    allowed by File
    no shape fits: fd of NoFile, fd of File
    forbidden by Inject
    call 17 isn't listed

`program(call)` returns one call's filter. It accepts the arguments exactly when they fit at least one of that call's allowed shapes and none of its forbidden ones, in whatever order the entries come. An unlisted call's program rejects everything. Printing a policy gives a line `call N:` for each listed call, lowest first, each followed by its program's listing.

Arguments fit an allowed shape when that record's own filter accepts them, and a call with one allowed shape and nothing else gets that very filter. Bans follow a different rule, so read the next section before you write one.

demo/main.stet shows a filter, a refusal and a policy together. In this folder, build it with `stet build demo/main.stet -o tmp/demo`, and run tmp/demo.

### Before you write a ban
Arguments fit a ban when each field's register is either within the field's range or outside the integer or `Bool` type beneath it. That's because the kernel ignores the upper bits of a narrow argument. So `Inject` also stops a request of 0x1_0000_5412, and any other that isn't a `u32`. In the same way, a ban on an `i32` stops a negative value that isn't sign-extended.

**Give a ban's fields the widths that the kernel reads.** A ban on an `Int` or a `u64` covers just its range, so if the kernel reads only 32 bits, a caller can get past it by setting the others.

**To ban a true boolean, write `u8 where it >= 1`,** since a kernel may take 2 to 255 as true.

**A named type brings its own range and width to a ban,** so reusing one from an allowed shape weakens the ban. To ban a request for every descriptor, give that field a plain integer type with no range:

```stet
import os/argrules/policies { Policy, allow, forbid }

type Descriptor = Int where 0 <= it <= 1023

data Anything {}
data SomeFds { fd: Descriptor, request: u32 where it == 0x5412 }
data EveryFd { fd: i32, request: u32 where it == 0x5412 }

const leaky = Policy([allow<Anything>(16), forbid<SomeFds>(16)])
const sandbox = Policy([allow<Anything>(16), forbid<EveryFd>(16)])

expect leaky.program(16).accepts([1024, 0x5412, 0, 0, 0, 0])
expect leaky.program(16).accepts([0x1_0000_0003, 0x5412, 0, 0, 0, 0])  // The kernel reads 3.
expect not sandbox.program(16).accepts([1024, 0x5412, 0, 0, 0, 0])
expect not sandbox.program(16).accepts([0x1_0000_0003, 0x5412, 0, 0, 0, 0])

fn main() { Console.print("{sandbox.explain(16, [1024, 0x5412, 0, 0, 0, 0])}") }
```
That prints:

    forbidden by EveryFd

**A ban's bounds have to fit its fields' types,** or the policy is refused. The kernel reads -1 in a `u32` as 0xffff_ffff, which a ban from -1 to 0 wouldn't stop. So write the values as the type holds them, in two bans if need be. A bound counts whether it's on the field, its type or the record, even beside a tighter one or in a needless entry. `it < 256` counts as 255, and `it > -1` as 0. An allowed shape may have any bounds.

That check has one limit. If one condition has two bounds on the same side, Stet reports only the tighter, and the package has to read the looser one from the condition's text. It can read only a plain number, in a comparison that has spaces around its operator and around any `and` beside it. So these go unseen, and the ban isn't refused for them:
- A named constant, as in `u32 where it >= no_user and it == 0`, even if `no_user` is -1.
- An expression, as in `u8 where it <= 255 + 1 and it <= 5`.
- A plain number with no spaces, as in `u8 where it<=256 and it<=5`. `stet fmt` adds the spaces, and then it's seen.

Such a ban stops just the same calls as it would without the looser bound.

## Describing a call
Use a `data` record or a tuple. The first field is register 0, and registers past the last field may hold anything. A record with private or read-only fields doesn't compile here, since it could have a claim that the package can't see. Nor does a refinement of a whole record, or a record with a field of another module's distinct type that isn't `pub`.

A field is an `Int`, a `u64`, a narrower integer or a `Bool`, or a refined or distinct type over one. Its value is the whole register, so a `u8` is 0 to 255, a `Bool` is 0 or 1, and a negative `i32` has to be sign-extended.

A range is a `where` that compares the value with constants, by `<`, `<=`, `==`, `>=` or `>`. It can be on the field, on the field's type or on the record, and all of those apply.

Don't write a range that no value meets, such as `1 <= it <= 0` or `u32 where it == -1`. Stet itself stops `stet check` and `stet build` with `never-holds`. Only commands that skip that check, such as `stet run`, `stet test` and `stet build --dev`, get as far as the package. There the record's filter rejects every call, though `it < -0x8000_0000_0000_0000` is refused as not a range. To reject a call, leave it out of the policy.

### Why a record is refused
`generate` fails with a `Refusal`, which prints as a message and lists all of the record's `problems`. In a `const`, that stops the build.

| Problem | When |
|-|-|
| `:field(name, :pointer)` | The field is a slice, a `Str`, a `read T`, a `Box`, `Frozen`, `Text`, `Path`, `List`, `Deque`, `Set` or `Map`, or an optional one of those |
| `:field(name, :not_an_integer)` | It's any other type that isn't allowed above, such as a float, an `i128`, a variant, an array or a record. That's so even if it holds a pointer, or is one that isn't listed, such as a `Literal`, a `Url` or a function |
| `:field(name, :not_a_range(rule))` | It has a rule that isn't a range, such as `it % 8 == 0` |
| `:field(name, :no_register)` | It comes after the sixth field |
| `:record_rule(rule)` | The record has a rule that isn't a range on one field, such as `start < end` |

Stet only reports a rule as a range if it compares the value itself with known integers. Those are made from numbers and other such constants, with `min`, `max`, conversions and the operators that don't wrap. Any other spelling is refused as not "a constant range", even if it means one, and so are a few at the edge of `Int`. These are the ones that we know of:

| Instead of | Write |
|-|-|
| `it is 0..=7` | `0 <= it <= 7` |
| `it != 0`, `not (it < 3)`, `it + 1 < 5`, `Int(it) < 5` or `is_small(it)` | A comparison of `it` alone, such as `it > 0` |
| `it < u64.max_value()`, or any bound or constant that calls another function | `it < 0xffff_ffff_ffff_ffff` |
| `'a' <= it <= 'z'`, or a bound with `~` or a wrapping operator | The numbers, as in `97 <= it <= 122` |
| `Lim<9>`, with `type Lim<n> = Int where 0 <= it < n`, or any bound that's a parameter of the type or the record | `Int where 0 <= it < 9`, or a `const` for the 9 |
| `Bool where it == true` | `u8 where it == 1` to allow it. A ban needs at least 1, `u8 where it >= 1`, since a kernel may take 2 to 255 as true |
| `it > 0x7fff_ffff_ffff_ffff`, however that number is written | `it >= 0x8000_0000_0000_0000` |
| `it < a and it < b`, or any two bounds on the same side, where `a` or `b` is 2^63 or more | Just the tighter bound |
| `where a < 3 and b < 9` on a record | `where a < 3, b < 9` |

## More about policies
### Explanations
`explain(call, registers)` returns an `Explanation`, which is the first of these that applies:

| Explanation | Prints as | When |
|-|-|-|
| `:unlisted(call)` | `call N isn't listed` | The call has no entry |
| `:forbidden(shape)` | `forbidden by SHAPE` | It's the first forbidden shape that fits |
| `:allowed(shape)` | `allowed by SHAPE` | It's the first allowed shape that fits |
| `:no_shape_fits(misfits)` | `no shape fits: FIELD of SHAPE, FIELD of SHAPE` | Otherwise. There's a `Misfit { field, shape }` for each allowed entry, with its first field that's out of range |

### Why a policy is refused
`Policy(entries)` fails with a `policies.Refusal`, which lists all of the `problems` and prints a line for each. In a `const`, that stops the build.

| Problem | When |
|-|-|
| `:refused_shape(call, refusal)` | `generate` would refuse an entry's record, with that refusal |
| `:bound_outside_type(call, shape, fields)` | `generate` would accept a ban's record, but these fields have a bound that the integer type beneath them can't hold |
| `:no_allowed_shape(call)` | The call has forbidden entries and no allowed one. To let the rest through, allow a record with no fields |

The entries' problems come first, in the order given, and then the calls', lowest first.

### Needless entries
Needless entries cost nothing in a program, so a policy can be put together from lists that overlap. An entry is needless when another entry of the same call covers it, and both are allowed or both are forbidden. The program is made from the rest, in the order given.
- One shape covers another when, in each register, every value that fits the other fits it too. Descriptors 0 to 1023 cover descriptors 0 to 2. Names and signedness don't matter, and a register past the last field may hold anything.
- For a ban, that includes the values outside a field's type. So a ban on a `u64` from 0x5400 to 0x54ff doesn't cover `Inject`, but one on a `u32` does.
- The wider entry may come earlier or later. Of entries that cover each other, the first is kept.
- One entry has to do the covering alone, so ranges aren't merged.

Explanations and refusals go by every entry as it was given, so they may name a needless one.

### Very large policies
Stet stops the build if one `const` "takes more than a billion steps". A policy runs out at roughly these sizes:

| A call's shapes differ in | Different shapes for one call | Entries in all, with 50 to 200 for each call |
|-|-|-|
| One field | 100,000 | 170,000 |
| Two fields | 15,000 | 100,000 |
| All six, with ranges that overlap | 8,000 | 50,000 |

Past that, call `Policy(entries)` when the program runs, where there's no such limit, and have a test call it too, so that a refusal is found early. Or split the calls among several constants, since each has its own billion steps. Keep all of a call's entries in one, as a ban only applies within its own policy.

## The filter machine
You only need this section to read a listing, or to hand a program's instructions to the kernel. The module `os/argrules/machine` defines the machine. A `Program` has a list of `instructions`, and `accepts(registers)` runs them from the first.

| Instruction | What it does |
|-|-|
| `:jump_if(comparison, skip)` | Skips that many instructions if the comparison holds, and otherwise goes on to the next |
| `:accept`, `:reject` | Ends the run with that answer |

A `Comparison` tests whether the `high` or `low` half of one of the six registers is `below` or `above` a 32-bit constant. With `signed_below` and `signed_above`, both are read as two's complement.

## What's proved
The package first reads a record, to find each field's type and the rules on it. That reading is proved only for sample records. These four guarantees start from what was read, and hold for every record, policy and value of the registers.

**A filter is exact.** It accepts a call exactly when each register is within its field's range, signed or unsigned, and meets the record's own rules. No bound is widened, narrowed or dropped. In a filter or a policy's program, every jump lands on an instruction, and every run ends with an answer.

**A policy lets through just what it should.** A call's program accepts exactly when the arguments fit one of its allowed entries and none of its bans. An explanation says "allowed" exactly when the program accepts, and it names the shapes and fields that its table says.

**Needless entries change nothing.** A program leaves out those entries and no others, and is never longer for it. It checks the bans and then the allowed shapes, each in the order given, in at most 73 instructions for each ban, 37 for each allowed shape and one more. Repeating an entry at the end of a policy changes no program.

**Refusals are complete.** A record or a policy is refused exactly when it was found to have one of the problems in the tables above. The refusal has each of those problems and no other, so every field that was found to be a pointer is named.

For the sample records in proved.stet, the proofs go all the way from the declaration to the answer. They cover each integer type and `Bool`, all six registers, ranges on a type, a field and a record, a rule that isn't a range, and three kinds of pointer. They also show that no policy with the ban `Inject` lets a request whose low half is 0x5412 through that call, and that two bans with a bound outside their type get no policy.

The proofs trust Stet to report a `where` faithfully, and assume the claims of its standard library.

## What's only tested
**Reading any other record is only tested.** That includes which types count as pointers, which spellings of a range are refused, and finding a looser bound in a condition's text. It also includes the width of a ban's field, which is what stops a caller from setting the upper bits. The tests compare filters with whether Stet itself will build the record from the same arguments, and compare generated policies with a plain version of the rules. They also check that a ban at the edges of each integer type is refused, or else stops what the kernel would read as a banned value.

**The wording is only tested,** for listings, refusals and explanations. So is the order of a policy's problems, that a repeated entry's problem is repeated, and that a policy with one allowed shape gives the same instructions as `generate`.

**Size and speed aren't proved.** Scripts make policies of up to 270,000 entries when the program runs, and constants of 60,000 to 80,000 entries, or of 2,500 shapes for one call. The sizes at which a constant runs out were measured by hand.

Other scripts check that the misuses on this page don't compile, that its examples and its replacements for ranges work as shown, and that a small project which says `must not panic` can be proved with the package in it.
