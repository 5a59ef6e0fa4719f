# Notes
README.md explains the words that are used here. There are no open questions about the spec.

## Rules that must always hold
1. Every value that's in use comes back as it was, unless it's a pointer into the stack. So a null pointer, a pointer to other memory and an integer that looks like a stack address are never adjusted, even where another case has a pointer.
2. Each pointer into the stack that's in use comes back to the same byte of the same object, at any suitably aligned address.
3. A slot that can be reached through pointers in use is kept, however long the chain. So are the arrays and the length that go with it, and a live array's length.
4. A waiting task doesn't pay for bytes that it can't use. A dead array that no pointer reaches in that way takes no space, and never gets a freeze refused.
5. A thaw writes only the bytes in use of the slots that were kept, and a refused thaw writes nothing.
6. Bytes that aren't in use have no effect. Two tasks that differ only there are accepted alike, take the same space and come back the same.
7. A pointer's flags come back exactly as they were, and make no difference to what's kept or to whether a freeze is accepted.
8. A task is never frozen from, or thawed into, a stack that its pointers can't address.
9. Once a freeze has returned, accepted or refused, a freezer holds at most 4 MB more than it did with its layouts alone.

## Other rules
### Cursors and doubt
- A cursor on the very edge of the stack, with no slot there, is left alone at the high edge and refused at the low edge.
- A dead array is in doubt if every pointer or cursor that reaches it is, even where its length's slot is live. A cursor that's just between an array and its length's slot leaves both in doubt.
- A thaw doesn't write an unknown tag that was passed over. The next freeze goes by whatever the new stack held there, and its block may be larger.

### Stacks
- Whether a stack reaches the task's flag bits is judged last of its placement. So a misplaced frame, too little room or the wrong layouts get their own errors. A stack at either end of the address space is refused before any of those.
- A thaw needs an address with the frames' strictest alignment, even if the stack came from one without it. So a stack at 0x1008 that has a frame aligned to 16 can't be thawed at 0x1008.
- A frame may have no bytes, and a stack may have no frames.

### Blocks
- A block can be thawed any number of times, by any freezer that was given the same layouts in the same order. A layout's slots and a tag's cases may be listed in another order, but a slot's or a case's pointers may not.
- A block lives in memory only, and has no saved form.
