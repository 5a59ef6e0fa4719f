# Reviews

## 2027-01-09, at 32fe7ca: no bug found

### What was tried
All of it went through an optimized program that added the package as a user would.
- 77,000 random freezes, against a second model written from README.md and NOTES.md. They mixed lengths, tags, cursors and flags, and moved each task up to three times, often at 2^48 or an end of the address space. Half the thaws were by a freezer that listed its slots and cases in another order. Every byte, frame and refusal agreed.
- The ticket's seven cases, README.md's three examples, the demo and the benchmark. All gave the stated answers and sizes.
- 300,000 layouts with offsets, sizes, widths and flag bits from 0 to 2^56. None panicked.
- A freezer with one field changed, deep in a list of 6,000 slots, pointers or cases. A freezer with the wrong flag bits for every frame, up to 131,072 deep. Each refused the block.
- A chain of cursors with flags through a million frames, thawed just below 2^48. Layouts of 300,000 slots, arrays or cases. No call took over half a second.

### For the owner to decide
README.md or NOTES.md allows each of these, but each could hurt a user. All were seen. Unless it says otherwise, the stack is 8,192 bytes at 0x1000, with one frame at its start, and is thawed at 0x9000. Offsets are decimal.

1. **A cursor at its array's first byte turns off that array's checks,** if another slot ends there and nothing else keeps the array. That's where a loop's cursor starts. Take a live cursor at 0 that holds 0x1008, and a dead array of two 8-byte items at 8.
   - If the items are pointers, and the first holds 0x1800, the freeze is accepted. The task wakes with 0x1800, which is in its old stack.
   - If they're numbers, with a length of 3 in a dead slot at 24, the freeze is accepted, and neither item comes back. An item with an unknown tag is lost in the same way.
   - With the cursor at 0x1010, both freezes are refused. Should a caller be told when a freeze has passed over such a fault?
2. **Nothing refuses a stack that's above its flag bits.** Take the layout of the ticket's case 1 with 16 flag bits, on a stack at 2^48 + 0x1000, with a pointer to the slot at 8. The freeze is accepted, that slot is dropped, and the pointer comes back as 0x0001_0000_0000_1008. A thaw puts a task on such a stack with no error if its pointers with flags are null at the time. Should the freeze or the thaw be refused?
3. **A pointer to other memory is moved once a stack has covered its target.** With that layout and no flag bits, 0x9008 comes back unchanged. Frozen again there, and thawed at 0x5000, it becomes 0x5008.
4. **Another freezer's layout id is accepted.** One freezer's layout 0 has two live integers, 0x1000 and 42. Another's has a live pointer and a dead slot. Given the first's id, the second changes 0x1000 to 0x9000 and drops the 42.
5. **A stale pointer can get a sound task's thaw refused.** A live cursor at 0, with no flag bits, holds 0x1010, the end of its slot at 8. A dead pointer at 16, with 16 flag bits, leads to a slot at 24. A thaw at 2^48 is refused, though it's accepted if the dead pointer is null. This bears on the open question in NOTES.md.

### Also noticed
`add_layout` slows with the square of the size when one record holds many pointers and many arrays' lengths. It took 0.4 s with 10,000 of each, and 7 s with 40,000. No real frame is likely to have that many, so it isn't counted as a bug.
