# Notes

## Open questions
- Should a ban be refused for a bound that can't be read? Stet reports only the tightest bound on each side of one condition. The package finds a looser one in the condition's text if it's a plain number, as in `it >= -1 and it == 0`, but not if it's a named constant or an expression, as in `it >= no_user and it == 0`. That ban is accepted today, even if `no_user` is -1, which falls short of rule 11. It stops just what it would without that bound. Refusing it would also refuse the same ban with a constant that fits.

## Rules that must always hold
1. A filter lets a call through exactly when every argument is within its field's range, whether the field is signed or unsigned.
2. No bound that I declare is widened, narrowed or dropped, even at the edge of a 32-bit half or of 64 bits.
3. No jump points beyond the end of a filter or of a policy's program, and every run ends by accepting or rejecting.
4. A field with no declared range accepts every value of its type. A narrow type is a range on the whole register, so a plain `u8` doesn't accept 256, and a plain `i32` accepts -1 only if it's sign-extended.
5. If my record has a pointer, a slice or a borrowed value, I get no filter, and I'm told the name of each such field. It needn't be called a pointer.
6. A rule that isn't a range refuses the record.
7. A policy's program lets a call through exactly when it fits an allowed shape and no forbidden one, whatever the order of the entries. A call that isn't listed never gets through.
8. Setting the upper bits of a narrow argument never gets a caller past a ban. A field of a forbidden shape fits if its register is within the field's range, or outside the integer or `Bool` type beneath it.
9. An explanation says "allowed" exactly when the program accepts.
10. A call with one allowed shape and nothing else gets that record's own filter. A program's length grows in step with its shapes that aren't needless, never with their combinations.
11. I get no policy if any of its shapes would be refused alone, if a ban has a bound that the integer type beneath its field can't hold, or if a call has a forbidden entry and no allowed one, and I'm told of every such problem and each such field.
12. A call's program is that of its entries without the needless ones, in the order given. An entry is needless if one other entry of the call covers it in every register, and both are allowed or both are forbidden. Of entries that cover each other, the first is kept.
13. Repeating an entry at the end of a policy changes none of its programs.
14. Leaving needless entries out never makes a program longer.

## Other rules
- A true range may be refused for its spelling, so long as README.md says what to write.
- A record with private fields needn't compile.
- A range that holds no value stops a user's build, with Stet's own `never-holds`. Where Stet skips that check, as in a test, its filter rejects every call. In a forbidden shape whose bounds fit their types, that field fits only the values outside its type.
- An entry that nothing fits is compared register by register, like any other. It's kept unless its other fields are covered too.
- A bound is outside its type if it's beyond either end, so a ban on a `u8` above 255 is refused.
- A refusal lists the fields in their order, with one reason for each, and then the record's own rules that aren't ranges.
- Two shapes may have the same name in an explanation.
- A ban on an `i32` stops a negative value that isn't sign-extended, since that's outside its type.
- A refusal or an explanation calls a tuple "a tuple", and names its fields by position, from "0".
- An entry that's repeated is repeated in a policy's refusal, and in "no shape fits".
- An allowed entry whose shape is refused still counts as its call's allowed entry, so that call isn't also said to have no allowed shape.
- Like a listing, a policy and its refusal print with no newline after the last line.
