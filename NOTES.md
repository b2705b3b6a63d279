# Notes

## Rules that must always hold
1. A filter lets a call through exactly when every argument is within its field's range, whether the field is signed or unsigned. No bound that I declare is widened, narrowed or dropped, even at the edge of a 32-bit half or of 64 bits.
2. A field with no declared range accepts every value of its type. A narrow type is a range on the whole register, so a plain `u8` doesn't accept 256, and a plain `i32` accepts -1 only if it's sign-extended.
3. No jump points beyond the end of a filter or of a policy's program, and every run ends by accepting or rejecting.
4. I get no filter if my record has a rule that isn't a range, or has a pointer, a slice or a borrowed value. I'm told the name of each such field, though it needn't be called a pointer.
5. A policy's program lets a call through exactly when it fits an allowed shape and no forbidden one, whatever the order of the entries. A call that isn't listed never gets through. An explanation says "allowed" exactly when the program accepts.
6. Setting the upper bits of a narrow argument never gets a caller past a ban. A field of a forbidden shape fits if its register is within the field's range, or outside the integer or `Bool` type beneath it.
7. I get no policy if any of its shapes would be refused alone, if a ban has a bound that the integer type beneath its field can't hold, or if a call has a forbidden entry and no allowed one. I'm told of every such problem and each such field. The one exception is a bound that can't be read, beside a tighter one in the same condition, as README.md describes. It doesn't refuse the ban, which stops just the same calls.
8. A call with one allowed shape and nothing else gets that record's own filter.
9. A call's program is that of its entries without the needless ones, in the order given. An entry is needless if one other entry of the call covers it in every register, and both are allowed or both are forbidden. Of entries that cover each other, the first is kept. So a program grows in step with the shapes that are kept, and never with their combinations. Leaving entries out never makes it longer, and repeating an entry at the end of a policy changes no program.

## Other rules
- A true range may be refused for its spelling, so long as README.md says what to write.
- In a ban whose bounds fit their types, a field whose range holds no value fits only the values outside its type.
- An entry that nothing fits is compared register by register, like any other. It's kept unless its other fields are covered too.
- A bound is outside its type if it's beyond either end, so a ban on a `u8` above 255 is refused.
- A refusal lists the fields in their order, with one reason for each, and then the record's own rules that aren't ranges.
- Two shapes may have the same name in an explanation.
- A refusal or an explanation calls a tuple "a tuple", and names its fields by position, from "0".
- An entry that's repeated is repeated in a policy's refusal, and in "no shape fits".
- An allowed entry whose shape is refused still counts as its call's allowed entry, so that call isn't also said to have no allowed shape.
- A listing, a policy and a policy's refusal print with no newline after the last line.
