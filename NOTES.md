# Notes

## Open questions
- **Is a narrow type a declared range?** SPEC.md says that a field with no declared range accepts every value. We take that as every value of the field's type, read from the whole register. So a plain `u8` accepts 0 to 255 and not 256, and a plain `i32` accepts -1 only if it's sign-extended to 64 bits. The other reading would let a caller pass bits that the author never declared. `Int` and `u64` accept all 2^64 patterns.
- **What about a rule that isn't a range,** such as `it % 8 == 0` or `start < end`? SPEC.md doesn't say. We refuse the record, because leaving the rule out would let through calls that its author forbade.
- **May a true range be refused for how it's written?** SPEC.md says that every range must become exact comparisons, but Stet doesn't report some as ranges, such as `it is 0..=7`, `it <= u32.max_value()`, `it > 0x7fff_ffff_ffff_ffff` or a bound that's a type's parameter. We refuse those, and README.md says what to write instead. Accepting them would mean parsing the rule's source, where a slip would give a wrong filter, and the source doesn't have a parameter's value.
- **Does every field that holds a pointer have to be called one?** SPEC.md only says that it's named. A record such as `{ base: [u8] }`, a `Literal` or a function is refused by name, but as "not an integer", so a caller that looks only for `:pointer` misses it. The alternative is to look inside records and variants and to list more types, which still couldn't cover a type with private fields.
- **May a record have private fields?** SPEC.md says "a record type". A plain `type Call { … }` doesn't compile with `generate`, and its author has to write `data`. Such a record can have a claim that the package can't see, so allowing it would take a public trait for the record to opt in with.

## Rules that must always hold
1. A filter lets a call through exactly when every argument is within its field's range, whether the field is signed or unsigned.
2. No bound that I declare is widened, narrowed or dropped, even at the edge of a 32-bit half or of 64 bits.
3. No jump points beyond the end of the filter, and every run ends by accepting or rejecting.
4. A field with no declared range accepts every value.
5. If my record has a pointer, a slice or a borrowed value, I get no filter, and I'm told the name of each such field.

## Other rules
- A range that holds no value isn't refused. Its filter rejects every call.
- A refusal lists the fields in their order, with one reason for each, and then the record's own rules that aren't ranges.
- A refusal calls a tuple "a tuple", and names its fields by position, from "0".
