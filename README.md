# argrules
Describe a system call's arguments as a record, with a range on each field, and get a program for the filter machine. The program accepts a call exactly when every argument is within its range. A [policy](#policies) joins many such records, allowed or forbidden, for a whole sandbox.

Add the package with `stet add DIR os/argrules`, where DIR is this folder.

```stet
import os/argrules

data Seek {
  flags: u64 where 0 <= it <= 7,  // register 0
  offset: Int where it >= -4096,  // register 1
  cookie: u64,  // register 2, which may hold anything
}

const seek_filter = argrules.generate<Seek>()

expect seek_filter.accepts([7, u64.wrap(-4096), 0, 0, 0, 0])
expect not seek_filter.accepts([8, 0, 0, 0, 0, 0])

fn main() { Console.print("{seek_filter}") }
```
That prints:

    0: if r0.high > 0x00000000 jump to 6
    1: if r0.low > 0x00000007 jump to 6
    2: if signed r1.high < -1 jump to 6
    3: if signed r1.high > -1 jump to 5
    4: if r1.low < 0xfffff000 jump to 6
    5: accept
    6: reject

demo/main.stet also shows a refusal and a policy. Build it with `stet build demo/main.stet -o tmp/demo`, and run tmp/demo.

## Describing a call
Use a `data` record or a tuple. The first field is register 0, and registers past the last field may hold anything. A record with private or read-only fields doesn't compile here, since it could have a claim that the package can't see. Nor does a refinement of a whole record, or a record with a field of another module's distinct type that isn't `pub`.

A field is an `Int`, a `u64`, a narrower integer or a `Bool`, or a refined or distinct type over one. Its value is the whole register, so a `u8` is 0 to 255, a `Bool` is 0 or 1, and a negative `i32` has to be sign-extended.

A range is a `where` that compares the value with constants, by `<`, `<=`, `==`, `>=` or `>`. It can be on the field, on the field's type or on the record, and all of those apply.

Don't write a range that no value meets, such as `1 <= it <= 0` or `u32 where it == -1`. Stet itself stops `stet check` and `stet build` with `never-holds`. Only commands that skip that check, such as `stet run`, `stet test` and `stet build --dev`, get as far as the package. There the record's filter rejects every call, though `it < -0x8000_0000_0000_0000` is refused as not a range. To reject a call, leave it out of the policy.

## Refusals
`generate` fails with a `Refusal`, which prints as a message and lists all of the record's `problems`. In a `const`, that stops the build.

| Problem | When |
|-|-|
| `:field(name, :pointer)` | The field is a slice, a `Str`, a `read T`, a `Box`, `Frozen`, `Text`, `Path`, `List`, `Deque`, `Set` or `Map`, or an optional one of those |
| `:field(name, :not_an_integer)` | It's any other type that isn't allowed above, such as a float, an `i128`, a variant, an array or a record. That's so even if it holds a pointer, or is one that isn't listed, such as a `Literal`, a `Url` or a function |
| `:field(name, :not_a_range(rule))` | It has a rule that isn't a range, such as `it % 8 == 0` |
| `:field(name, :no_register)` | It comes after the sixth field |
| `:record_rule(rule)` | The record has a rule that isn't a range on one field, such as `start < end` |

Stet only reports a rule as a range if it compares the value itself with known integers. Those are made from numbers and other such constants, with `min`, `max`, conversions and the operators that don't wrap. Any other spelling is refused as not "a constant range", even if it means one, and so are a few at the edge of `Int`. These are the ones that we know of:

| Instead of | Write |
|-|-|
| `it is 0..=7` | `0 <= it <= 7` |
| `it != 0`, `not (it < 3)`, `it + 1 < 5`, `Int(it) < 5` or `is_small(it)` | A comparison of `it` alone, such as `it > 0` |
| `it < u64.max_value()`, or any bound or constant that calls another function | `it < 0xffff_ffff_ffff_ffff` |
| `'a' <= it <= 'z'`, or a bound with `~` or a wrapping operator | The numbers, as in `97 <= it <= 122` |
| `Lim<9>`, with `type Lim<n> = Int where 0 <= it < n`, or any bound that's a parameter of the type or the record | `Int where 0 <= it < 9`, or a `const` for the 9 |
| `Bool where it == true` | `u8 where it == 1` to allow it. A ban needs at least 1, `u8 where it >= 1`, since a kernel may take 2 to 255 as true |
| `it > 0x7fff_ffff_ffff_ffff`, however that number is written | `it >= 0x8000_0000_0000_0000` |
| `it < a and it < b`, or any two bounds on the same side, where `a` or `b` is 2^63 or more | Just the tighter bound |
| `where a < 3 and b < 9` on a record | `where a < 3, b < 9` |

## Policies
A policy is a list of entries. Each has a call number, which is a `u32`, and a record, its shape, which is allowed or forbidden. Numbers and shapes may repeat.

```stet
import os/argrules/policies { Policy, allow, forbid }

data NoFile { fd: Int where it == -1 }
data File { fd: Int where 0 <= it <= 1023 }
data Anything {}
data Inject { fd: i32, request: u32 where it == 0x5412 }

const sandbox = Policy([allow<NoFile>(9), allow<File>(9), allow<Anything>(16), forbid<Inject>(16)])

expect sandbox.program(9).accepts([1023, 0, 0, 0, 0, 0])
expect "{sandbox.explain(9, [1024, 0, 0, 0, 0, 0])}" == "no shape fits: fd of NoFile, fd of File"
expect sandbox.program(16).accepts([0, 0x5413, 0, 0, 0, 0])
expect not sandbox.program(16).accepts([0, 0x5412, 0, 0, 0, 0])
expect sandbox.explain(16, [0, 0x1_0000_5412, 0, 0, 0, 0]) == :forbidden("Inject")

fn main() { Console.print("{sandbox}") }
```
That prints a line `call N:` for each listed call, lowest first, each followed by its program's listing.

`program(call)` accepts the arguments exactly when they fit at least one of that call's allowed shapes and none of its forbidden ones, in whatever order the entries come. An unlisted call's program rejects everything.
- Arguments fit an **allowed** shape when that record's own filter accepts them. A call with one allowed shape and nothing else gets that very filter.
- They fit a **forbidden** shape when each field's register is either within the field's range or outside the integer or `Bool` type beneath it. The kernel ignores the upper bits of a narrow argument, so `Inject` also stops a request of 0x1_0000_5412, and any other that isn't a `u32`. **Give a ban's fields the widths that the kernel reads,** since one on an `Int` or a `u64` covers just its range.

**A named type brings its own range and width to a ban,** so reusing one from an allowed shape weakens the ban. To ban a request for every descriptor, give that field a plain integer type with no range:

```stet
import os/argrules/policies { Policy, allow, forbid }

type Descriptor = Int where 0 <= it <= 1023

data Anything {}
data SomeFds { fd: Descriptor, request: u32 where it == 0x5412 }
data EveryFd { fd: i32, request: u32 where it == 0x5412 }

const leaky = Policy([allow<Anything>(16), forbid<SomeFds>(16)])
const sandbox = Policy([allow<Anything>(16), forbid<EveryFd>(16)])

expect leaky.program(16).accepts([1024, 0x5412, 0, 0, 0, 0])
expect leaky.program(16).accepts([0x1_0000_0003, 0x5412, 0, 0, 0, 0])  // The kernel reads 3.
expect not sandbox.program(16).accepts([1024, 0x5412, 0, 0, 0, 0])
expect not sandbox.program(16).accepts([0x1_0000_0003, 0x5412, 0, 0, 0, 0])

fn main() { Console.print("{sandbox}") }
```

**A ban's bounds have to fit its fields' types,** or the policy is refused. The kernel reads -1 in a `u32` as 0xffff_ffff, which a ban from -1 to 0 wouldn't stop. So write the values as the type holds them, in two bans if need be. Every bound counts, on the field, its type or the record, even beside a tighter one or in a needless entry. `it < 256` counts as 255, and `it > -1` as 0. An allowed shape may have any bounds.

One kind of bound goes unseen: a named constant or an expression that has a tighter bound on the same side of the same condition, as `no_user` has in `it >= no_user and it == 0`. Stet doesn't report its value. It makes no difference to what the ban stops.

**Needless entries cost nothing in a program,** so a policy can be put together from lists that overlap. An entry is needless when another entry of the same call covers it, and both are allowed or both are forbidden. The program is made from the rest, in the order given.
- One shape covers another when, in each register, every value that fits the other fits it too. Descriptors 0 to 1023 cover descriptors 0 to 2. Names and signedness don't matter, and a register past the last field may hold anything.
- For a ban, that includes the values outside a field's type. So a ban on a `u64` from 0x5400 to 0x54ff doesn't cover `Inject`, but one on a `u32` does.
- The wider entry may come earlier or later. Of entries that cover each other, the first is kept.
- One entry has to do the covering alone, so ranges aren't merged.

Explanations and refusals go by every entry as it was given, so they may name a needless one.

`explain(call, registers)` returns an `Explanation`, which is the first of these that applies:

| Explanation | Prints as | When |
|-|-|-|
| `:unlisted(call)` | `call N isn't listed` | The call has no entry |
| `:forbidden(shape)` | `forbidden by SHAPE` | It's the first forbidden shape that fits |
| `:allowed(shape)` | `allowed by SHAPE` | It's the first allowed shape that fits |
| `:no_shape_fits(misfits)` | `no shape fits: FIELD of SHAPE, FIELD of SHAPE` | Otherwise. There's a `Misfit { field, shape }` for each allowed entry, with its first field that's out of range |

`Policy(entries)` fails with a `policies.Refusal`, which lists all of the `problems` and prints a line for each. In a `const`, that stops the build.

| Problem | When |
|-|-|
| `:refused_shape(call, refusal)` | `generate` would refuse an entry's record, with that refusal |
| `:bound_outside_type(call, shape, fields)` | `generate` would accept a ban's record, but these fields have a bound that the integer type beneath them can't hold |
| `:no_allowed_shape(call)` | The call has forbidden entries and no allowed one. To let the rest through, allow a record with no fields |

The entries' problems come first, in the order given, and then the calls', lowest first.

### Very large policies
Stet stops the build if one `const` "takes more than a billion steps". A policy runs out at roughly these sizes:

| A call's shapes differ in | Different shapes for one call | Entries in all, with 50 to 200 for each call |
|-|-|-|
| One field | 100,000 | 170,000 |
| Two fields | 15,000 | 100,000 |
| All six, with ranges that overlap | 8,000 | 50,000 |

Past that, call `Policy(entries)` when the program runs, where there's no such limit, and have a test call it too, so that a refusal is found early. Or split the calls among several constants, since each has its own billion steps. Keep all of a call's entries in one, as a ban only applies within its own policy.

## The machine
The module `os/argrules/machine` defines it. A `Program` has a list of `instructions`, and `accepts(registers)` runs them from the first.

| Instruction | What it does |
|-|-|
| `:jump_if(comparison, skip)` | Skips that many instructions if the comparison holds, and otherwise goes on to the next |
| `:accept`, `:reject` | Ends the run with that answer |

A `Comparison` tests whether the `high` or `low` half of one of the six registers is `below` or `above` a 32-bit constant. With `signed_below` and `signed_above`, both are read as two's complement.

## What's proved
The package first reads a record, to find each field's range and bounds, the integer type beneath it and the record's own rules. That reading is proved only for the sample records at the end of this section. From there on, these are proved for every record, and for all values of the registers:
- The filter accepts a call exactly when each register is within its field's range, signed or unsigned, and meets every one of the record's own rules.
- Applying a list of rules to a range removes just the values that their bounds, open or closed, rule out. If one of them isn't a range, the field is refused for the first such rule.
- Each of the record's own rules goes to the one field that it names, or else refuses the record.
- A record is refused exactly when a field was found unfit, a rule was found not to be a range on one field, or there are more than six fields.
- A refusal lists each unfit field and each field after the sixth, in order and with one reason each, and then the record's rules that aren't ranges on one field. It has nothing else, so it names every field that was found to be a pointer, and calls no other field one.
- Every jump lands on an instruction of the program, and every run ends with an answer and doesn't panic.

These are proved for every policy, once its records have been read, and for all call numbers and registers:
- A policy's program accepts exactly when the arguments fit one of the call's allowed entries and none of its forbidden ones, so their order doesn't matter, and an unlisted call is rejected. Its jumps land inside it, as above.
- An explanation is `:allowed` exactly when the program accepts. It's the first case that applies, and names the first shape that fits, or each allowed entry's first field that's out of range.
- A program leaves out the needless entries and no others, and is never longer for it. It checks the forbidden entries and then the allowed ones, each in the order given.
- Repeating an entry at the end of a policy changes none of its programs.
- A program has at most 37 instructions for each allowed entry, 73 for each forbidden one, and one more.
- A policy is refused exactly when an entry's record is, a ban was found to have a bound outside its type, or a call has only forbidden entries. The refusal has each such problem, and no other. It names just the ban's fields that have such a bound, once each and in order.

For the sample records in proved.stet, the proof goes all the way from the declaration to the answer, for all registers:
- `Int` and `u64` fields with no range accept every value. A field of each narrower integer type, or a `Bool`, accepts just that type's values.
- In a few sample records, each of up to six fields goes with its own register, the ranges on a type, a field and a record all apply, a bound of 2^63 is exact, and a rule that isn't a range refuses the record.
- In one more, a slice, a `Str` and a `read Int` are named as pointers. In a sample tuple, a `Str` is named by its position.
- No name in these records' refusals is blank.
- The ban `Inject` above fits just a request that's 0x5412 or isn't a `u32`. No policy with that ban lets a request whose low half is 0x5412 through that call. Other bans stop upper bits only if each field's width was read correctly, which is only tested.
- A ban on a `u32` that's exactly 0 gets no policy if its type, or its record, also says that it's at least -1.

The proofs trust Stet to report a `where` faithfully, and assume std's claims. They don't say how long a policy takes to build, or that it fits within Stet's limit on the work for a `const`.

## What's only tested
- That other records are read correctly. For several, the filter is compared with whether Stet itself will build the record from the same arguments. The type beneath a ban's field is checked by comparing generated policies with a plain version.
- That a plain number beside a tighter bound in the same condition is found.
- That a ban around the edges of each integer type is either refused, or stops the words whose low bits are those of a banned value.
- That a call with one allowed shape gets the same instructions as `generate` gives.
- The order of a policy's problems, and that a repeated entry's problem is repeated.
- Which other types count as pointers or aren't integers, and which spellings of a range are refused.
- That a bound which isn't a decimal integer, or doesn't fit in an `i128`, is refused.
- That a record with a claim, a refinement of a whole record, another module's private distinct type, a user's own reading for a type, a call number that isn't a `u32`, a range that no value meets and a record's or a policy's refusal in a `const` don't compile. That's test/misuse.sh, which `stet test --scripts` runs.
- That a policy of 80,000 entries can be built, run, explained and printed. That's test/large_policy.stet. In policies.tests, one call has 20,000 different entries, and one in a constant has 3,000. Those differ in just one field.
- That a constant can hold 2,500 shapes for one call that differ in two fields, 80,000 entries that differ in one, or 60,000 that differ in up to four. That's the scripts test/constant_*.sh. The sizes at which one runs out were measured by hand.
- The examples and the replacements for ranges on this page. That's test/readme.sh.
- The listings, and the wording of refusals and explanations.
