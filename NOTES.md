# Notes

## Open questions about the spec
- **Should an array of pointers with no length or tag be planned by one item?** `add_layout` should take time in step with the description. Such an array still counts as declaring a pointer in every item, as it does for a freezer's memory, so ten million items take about 50 ms. Planning it as arrays with lengths are planned would make its blocks larger, and no block may grow.

## Rules that must always hold
1. Every value that's in use comes back as it was.
2. Each pointer into the stack that's in use comes back to the same byte of the same object, at any suitably aligned address.
3. A slot that can be reached through pointers in use is kept, however long the chain. So are the arrays and the length that go with it, and a live array's length.
4. Nothing else is ever adjusted: not an integer that looks like a stack address, even where another case has a pointer, nor a null pointer, nor a pointer to other memory.
5. A waiting task doesn't pay for bytes that it can't use. A dead array that no pointer reaches in that way takes no space, and never gets a freeze refused.
6. A thaw writes only the bytes in use of the slots that were kept, and a refused thaw writes nothing.
7. Bytes that aren't in use have no effect. Two tasks that differ only there are accepted alike, take the same space and come back the same.
8. A pointer's flags come back exactly as they were.
9. What the flags hold makes no difference to what's kept, or to whether a freeze is accepted.
10. A task is never frozen from, or thawed into, a stack that its pointers can't address.
11. Once a freeze has returned, accepted or refused, a freezer holds at most 4 MB more than it did with its layouts alone.

## Other rules
### Pointers and cursors
- The layout says whether an address just past an array belongs to it. A field listed in `pointers` names the byte at its address. One listed in `cursors` may also be just past its slot, and where two slots touch it keeps both, even if the other is a large dead buffer.
- A cursor just before an array, where a backward loop ends, leads to whatever is at its address, and doesn't keep the array.
- A cursor on the very edge of the stack belongs to the slot there, so one that's really for touching memory is moved. With no slot there, it's left alone at the high edge, and refused at the low edge.
- A pointer in use that leads into the stack, but to no slot, gets the freeze refused.
- A slot that's kept only because a cursor might belong to it, or through such a slot, may be stale, and never gets a freeze refused. Its pointers that lead to a slot are repaired, and keep that slot too. One that leads to no slot is saved as it is. An array there with too large a length, or an item with an unknown tag, has nothing in use.
- Where a cursor alone keeps an array and its length's slot, from just between them, both may be stale. So too large a length there isn't refused.
- A pointer to other memory that the new stack covers comes back unchanged. The next freeze takes it for a pointer into the stack, which it moves or refuses.
- Pointers from outside into the stack aren't repaired, and keep nothing.

### Flags
- A slot says how many top bits of its pointers are flags, from 0, the default, to 16. That holds for its pointers and cursors in every item and every case. A layout that gives more is refused, with the slot and the reason, even if the slot has no pointers.
- A pointer's address is its value with those bits cleared. The address decides what it leads to and keeps, whether it's repaired and whether the freeze is refused, and is the target that the refusal gives.
- A repaired pointer comes back with its new address and its old flags, and one that leads to no slot with all 64 bits as they were. Either takes at most 2 bytes more than in a slot without flags.
- A freeze or a thaw is refused with `:bad_stack_address` if the address just past the whole stack that it's given would reach the flag bits of any slot in the task's frames. What the slots hold, whether they have pointers and whether they're kept make no difference. Layouts that the task doesn't use don't count.
- That's judged last of the stack's placement, so a misplaced frame, too little room or the wrong layouts get their own errors.

### Lengths and tags
- A length or a tag is an unsigned number of 1, 2, 4 or 8 bytes, lowest byte first, at any alignment.
- Only as many items as an array's length says, from the first, are in use. Of a tagged item, the tag and its case's bytes are in use, and only that case's pointers and cursors count.
- Bytes that aren't in use aren't saved, followed or written, and items past a length take no time. A pointer or a cursor to such bytes keeps their slot and is repaired, but brings no more of it into use.
- A live array keeps its length's slot. A dead array isn't kept because that slot is live, or because a live array has its length there too.
- A pointer or a cursor that leads to an array, or to its length's slot, keeps that slot and every array whose length is in it, whether or not it's the same length. That holds even if what it leads to is live. Each array is judged against its own count.
- A dead array is in doubt if every such pointer or cursor is, even where its length's slot is live.
- A freeze is refused if a kept array's length exceeds its count, or a kept item's tag has no case. The error gives the frame, the slot as it was listed, the value and, for a tag, the item. Dropped slots and items past the length aren't judged.
- A stale item's unknown tag isn't in use, so a thaw doesn't write it. The next freeze goes by whatever the new stack held there, and its block may be larger.
- A layout is refused, with its slot and the reason, for another width, a length that isn't wholly in one other slot or is in its pointers or cursors, a length in a slot that has a length or a tag, a tag outside its item, no cases, two cases of one value, a value too large for the tag, a case larger than the item, pointers or cursors declared beside cases, or a case's pointer or cursor that leaves its bytes or overlaps the tag or another.

### Layouts, blocks and stacks
- A layout's id is just a position, so freezers with the same layouts share ids. A freezer that's given another's id uses its own layout of that number, with no warning.
- A thaw needs an address with the frames' strictest alignment, even if the stack came from one without it. So a stack at 0x1008 that has a frame aligned to 16 can't be thawed at 0x1008.
- A thaw leaves dead slots, padding and bytes that aren't in use as it found them, so they may hold another task's old bytes. A caller who minds that clears the stack first.
- A stack can't start at address 0 or include the highest address, since a pointer into it, or just past it, could be taken for null.
- A slot has at least one byte. A frame may have none, and a stack may have no frames.
- A block can be thawed any number of times, by any freezer that was given the same layouts in the same order, with the same lengths, tags, cases and numbers of flag bits. A layout's slots and a tag's cases may be listed in another order, but a slot's or a case's pointers may not. A block lives in memory only, and has no saved form.
