# Reviews

## 2027-01-07, at 53950a7
I found one bug, which stops a build. I found no wrong filter, program, explanation or refusal.

### Bug: a constant with 2,500 different shapes for one call no longer builds
**Input.** This script writes a program for a project that has added the package. Run `stet build` on it.

```python
n = 2500
print("import os/argrules/policies { Policy, allow }")
for i in range(n):
    print(f"data R{i} {{ fd: i32 where 0 <= it <= {i}, request: u32 where it == {0x5400 + i * 7919 % n} }}")
print("const policy = Policy([")
for i in range(n):
    print(f"  allow<R{i}>(16),")
print("])")
print('fn main() { Console.print("{policy.program(16).instructions.size}") }')
```

**Right answer.** It builds in seconds, and prints 17501. No entry is needless, so TICKET.md says that the call keeps the program that it had, and that "a very large policy still takes only seconds". Before that ticket (a5eb482), this program built in 6 s, and one of 6,000 shapes built too.

**What it did.** After 12 s the build fails with `const-not-computable: Can't compute the constant policy because it takes more than a billion steps`. So does one that forbids the same shapes and allows a record with no fields, which also built before.

**Reach.** It takes a generated policy. With 2,000 such shapes it builds, and so do 3,000 in each of four other patterns, such as ones that differ only in their request. Outside a constant, the 2,500 give 17501 in 0.1 s.

### For the owner to decide
README.md or NOTES.md names each of these, so I don't count them as bugs. In the first three, the call also allows a record with no fields.
- **Upper bits get a caller past a ban that has a 64-bit field, if the kernel reads only 32.** With `pid: Int where it == -1` forbidden, 0xffff_ffff is allowed. That's easy to miss when the field's type has a name: with `type Fd = distinct Int where 0 <= it < 1024` and a ban on `{ fd: Fd, request: u32 where it == 0x5412 }`, (3, 0x5412) is forbidden, but (0x1_0000_0003, 0x5412) is allowed. Should a ban on a 64-bit field have to say that it's meant?
- **A type's own range narrows a ban.** That same ban allows (1024, 0x5412), though its author may have meant "any descriptor". Is a warning in README.md enough?
- **A ban on an `i32` stops every negative value that isn't sign-extended.** With `fd: i32 where it == 3` forbidden, so is -100 passed as 0xffff_ff9c. Do all of the system's callers sign-extend?
- **An empty range doesn't build in a user's program.** README.md says to write one as `1 <= it <= 0`, and NOTES.md says that it isn't refused. `stet run` gives a filter that rejects everything, but `stet build` stops with Stet's own `never-holds`. That usefully catches a ban on `u32 where it == -1`. Should README.md drop the advice?

### What I tried
- About 125 odd records: chained and reversed comparisons, typed constants, bounds at and beyond 64 bits, distinct and generic types, other modules' private types, and rules that only resemble ranges. Each was exact, was refused, or didn't compile.
- 20 generated policies, each with 150 records and 1,400 to 2,300 entries, against a model in Python that ran the printed listings. All 432,000 answers and 6,000 explanations agreed, and so did each program's length without its needless entries.
- A separate project with 120 generated records, through `stet add`, `stet prove` and `stet release`. It also proves under `must not panic`.
- Constants with 1,000 and 3,000 shapes for one call, allowed and forbidden, in five patterns, and 20,000 shapes at run time.

## 2027-01-07, a second review, at 9ebabea
I found another kind of policy that no longer builds in a constant. I found no wrong filter, program, explanation or refusal. The code hasn't changed since the review above, so its bug is still open.

### Bug: a constant with 200 shapes for each of 300 calls no longer builds
This ends in the same error as the bug above, but no call has more than 200 shapes, so try both against a fix.

**Input.** This script writes a program for a project that has added the package. Run `stet build` on it.

```python
n = 200
print("import os/argrules/policies { Entry, Policy, allow }")
for i in range(n):
    print(f"data R{i} {{ fd: Int where 0 <= it <= 1023, cmd: u64 where it == {i} }}")
entries = ", ".join(f"allow<R{i}>(call)" for i in range(n))
print(f"fn shared(call: u32) -> List<Entry> {{ [{entries}] }}")
print("const policy = Policy(List.filled_by(300, at => u32(at)).flat_map(call => shared(call)))")
print('fn main() { Console.print("{policy.program(16).instructions.size}") }')
```

**Right answer.** It builds in seconds, and prints 1399. No entry is needless, so by TICKET.md each call keeps the program that it had, and "a very large policy still takes only seconds". Before that ticket (a5eb482), it built in 5 s and printed 1399.

**What it did.** After 8 s the build fails with `const-not-computable: Can't compute the constant policy because it takes more than a billion steps`.

**Reach.** It takes tens of thousands of entries. 300 calls of 150 shapes build, and so do 1,000 calls of 50, but 1,600 calls of 50 don't. Before the ticket, 300 calls of 450 and 3,000 calls of 50 built. Outside a constant, the policy above gives 1399 in 0.2 s. README.md only warns of one call with 2,500 shapes.

### For the owner to decide
These follow the rules as they're written, so I don't count them as bugs. In each, the call also allows a record with no fields.
- **README.md's replacement for `Bool where it == true` makes a weaker ban.** It says to write `u8 where it == 1`. Forbidden, that stops 1 and 256, but allows 2, 3 and 255, which a ban on a `Bool` would stop as outside its type. A kernel that reads the low bit, or tests for nonzero, takes 3 as true. `u8 where it >= 1` stops them all. Should README.md say to write that in a ban?
- **The part of a ban's range that's outside its type doesn't ban the values with those low bits.** With `uid: u32 where -1 <= it <= 0` forbidden, a sign-extended -1 is stopped, but 0xffff_ffff, which the kernel reads as the same argument, is allowed. With `request: i32 where it >= 0x4000_0000 and it <= 0xbfff_ffff`, 0x8004_5430 is stopped, but 0xffff_ffff_8004_5430 is allowed. Both build with no warning, though Stet catches a range that's wholly outside the type. Should such a ban be refused?
- **An explanation can't tell some shapes apart.** With `type Inject = Ioctl<X>` and `type Console2 = Ioctl<Y>` forbidden, both give `forbidden by Ioctl`. Two shared lists that each have a `File` are both called `File`. Should it also give the module, the type's arguments or the entry's position?

### What I tried
- About 140 more odd records: times, decimals, distinct types over any type, private and internal types behind public aliases, names that a field and a constant share, and bounds made from sizes, characters and other modules' constants. None gave a wrong filter.
- 3,000 records whose bounds were random typed and untyped expressions, against Python's arithmetic. 24 were refused, for spellings at the edge of `Int` that README.md lists, and the rest were right at and around each bound.
- Three generated policies of 100 calls, with ranges at the edges of each type, built for JavaScript and for WebAssembly. All 30,000 answers and explanations agreed with a model in both. Each listing, in a constant and at run time, was just what a5eb482 prints natively once the model has struck the needless entries.
- A shared list in a package of its own, used twice in an app's constant policy, from 200 tasks, and through `stet release` and `stet prove deps`. Also an empty policy.
- Other large constants, against a5eb482: 10,000 calls of 10 shapes, one entry 500,000 times, 2,000 shapes of mixed signedness, and 1,300 that differ in all six fields. All of them build. The last takes over a minute, as it did before.
