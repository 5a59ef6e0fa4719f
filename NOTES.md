# Notes

## Open questions about the spec
- **Is a pointer just past the end of an array a pointer to that array, or to the slot after it?** The address can't say, so the layout does. A field listed in `pointers` names the byte at its address. One listed in `cursors` may also be just past its slot, and where two slots touch it keeps both, even if the other is a large dead buffer. A layout could instead name each cursor's object.
- **Whose is a cursor on the very edge of the stack?** It's taken to belong to the slot there, so one that belongs to touching memory is wrongly moved. With no slot there, it's left alone at the high edge, and refused at the low edge. So other memory shouldn't touch a stack. The low edge could be left alone too, at the price of not noticing an undeclared slot there.
- **What about a live pointer that leads into the stack, but to no slot?** Nothing could be kept for it, so the freeze is refused, and the task can stay where it is. The exception is a pointer in a slot that's kept only because a cursor might belong to it. That may be stale, and is saved as it is, so if it's real it goes on leading to the old stack. Refusing it would refuse sound tasks too.
- **What about a pointer to other memory that the new stack covers?** It comes back unchanged, and the next freeze takes it for a pointer into the stack, which it moves or refuses. The thaw could be refused instead, but a stale pointer could then keep a sound task off a stack.
- **What about pointers from outside into the stack?** They can't be seen, so they aren't repaired, and they keep nothing.
- **Should a layout's id belong to one freezer?** It's just a position, so that freezers with the same layouts can share ids. A freezer that's given another's id uses its own layout of that number, with no warning, and may then adjust an integer. An id could carry its layout's hash, which would make each frame larger.
- **Is the address that a stack came from always "suitably aligned"?** A thaw needs an address with the frames' strictest alignment. So a stack at 0x1008 that has a frame aligned to 16 can't be thawed at 0x1008. `block.room()` could give a remainder as well as an alignment.

## Rules that must always hold
1. Every live value comes back as it was.
2. Each pointer into the stack comes back to the same byte of the same object, at any suitably aligned address.
3. A slot that can be reached through live pointers is kept, however long the chain.
4. Nothing else is ever adjusted: not an integer that looks like a stack address, nor a null pointer, nor a pointer to other memory.
5. A waiting task doesn't pay for bytes that it can't use.
6. A thaw writes only to the slots that were kept, and a refused thaw writes nothing.

## Other rules
- A thaw leaves dead slots and padding as it found them, so they may hold another task's old bytes. A caller who minds that clears the stack first.
- A stack can't start at address 0 or include the highest address, since a pointer into it, or just past it, could be taken for null.
- A slot has at least one byte. A frame may have none, and a stack may have no frames.
- A block can be thawed any number of times, by any freezer that was given the same layouts in the same order. A layout's slots may be listed in another order, but a slot's pointers may not. A block lives in memory only, and has no saved form.
- A dead slot that's kept because a cursor touches it may hold another task's old pointers. Any that lead to a slot are repaired, and keep that slot too.
