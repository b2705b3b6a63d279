# Reviews

## 2027-01-07, at 53950a7
I found one bug, which stops a build. I found no wrong filter, program, explanation or refusal.

### Bug: a constant with 2,500 different shapes for one call no longer builds
**Input.** This script writes a program for a project that has added the package. Run `stet build` on it.

```python
n = 2500
print("import os/argrules/policies { Policy, allow }")
for i in range(n):
    print(f"data R{i} {{ fd: i32 where 0 <= it <= {i}, request: u32 where it == {0x5400 + i * 7919 % n} }}")
print("const policy = Policy([")
for i in range(n):
    print(f"  allow<R{i}>(16),")
print("])")
print('fn main() { Console.print("{policy.program(16).instructions.size}") }')
```

**Right answer.** It builds in seconds, and prints 17501. No entry is needless, so TICKET.md says that the call keeps the program that it had, and that "a very large policy still takes only seconds". Before that ticket (a5eb482), this program built in 6 s, and one of 6,000 shapes built too.

**What it did.** After 12 s the build fails with `const-not-computable: Can't compute the constant policy because it takes more than a billion steps`. So does one that forbids the same shapes and allows a record with no fields, which also built before.

**Reach.** It takes a generated policy. With 2,000 such shapes it builds, and so do 3,000 in each of four other patterns, such as ones that differ only in their request. Outside a constant, the 2,500 give 17501 in 0.1 s.

### For the owner to decide
README.md or NOTES.md names each of these, so I don't count them as bugs. In the first three, the call also allows a record with no fields.
- **Upper bits get a caller past a ban that has a 64-bit field, if the kernel reads only 32.** With `pid: Int where it == -1` forbidden, 0xffff_ffff is allowed. That's easy to miss when the field's type has a name: with `type Fd = distinct Int where 0 <= it < 1024` and a ban on `{ fd: Fd, request: u32 where it == 0x5412 }`, (3, 0x5412) is forbidden, but (0x1_0000_0003, 0x5412) is allowed. Should a ban on a 64-bit field have to say that it's meant?
- **A type's own range narrows a ban.** That same ban allows (1024, 0x5412), though its author may have meant "any descriptor". Is a warning in README.md enough?
- **A ban on an `i32` stops every negative value that isn't sign-extended.** With `fd: i32 where it == 3` forbidden, so is -100 passed as 0xffff_ff9c. Do all of the system's callers sign-extend?
- **An empty range doesn't build in a user's program.** README.md says to write one as `1 <= it <= 0`, and NOTES.md says that it isn't refused. `stet run` gives a filter that rejects everything, but `stet build` stops with Stet's own `never-holds`. That usefully catches a ban on `u32 where it == -1`. Should README.md drop the advice?

### What I tried
- About 125 odd records: chained and reversed comparisons, typed constants, bounds at and beyond 64 bits, distinct and generic types, other modules' private types, and rules that only resemble ranges. Each was exact, was refused, or didn't compile.
- 20 generated policies, each with 150 records and 1,400 to 2,300 entries, against a model in Python that ran the printed listings. All 432,000 answers and 6,000 explanations agreed, and so did each program's length without its needless entries.
- A separate project with 120 generated records, through `stet add`, `stet prove` and `stet release`. It also proves under `must not panic`.
- Constants with 1,000 and 3,000 shapes for one call, allowed and forbidden, in five patterns, and 20,000 shapes at run time.
