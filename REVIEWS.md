# Reviews

## 2027-01-09, at 32fe7ca: no bug found

### What was tried
All of it went through an optimized program that added the package as a user would.
- 77,000 random freezes, against a second model written from README.md and NOTES.md. They mixed lengths, tags, cursors and flags, and moved each task up to three times, often at 2^48 or an end of the address space. Half the thaws were by a freezer that listed its slots and cases in another order. Every byte, frame and refusal agreed.
- The ticket's seven cases, README.md's three examples, the demo and the benchmark. All gave the stated answers and sizes.
- 300,000 layouts with offsets, sizes, widths and flag bits from 0 to 2^56. None panicked.
- A freezer with one field changed, deep in a list of 6,000 slots, pointers or cases. A freezer with the wrong flag bits for every frame, up to 131,072 deep. Each refused the block.
- A chain of cursors with flags through a million frames, thawed just below 2^48. Layouts of 300,000 slots, arrays or cases. No call took over half a second.

### For the owner to decide
README.md or NOTES.md allows each of these, but each could hurt a user. All were seen. Unless it says otherwise, the stack is 8,192 bytes at 0x1000, with one frame at its start, and is thawed at 0x9000. Offsets are decimal.

1. **A cursor at its array's first byte turns off that array's checks,** if another slot ends there and nothing else keeps the array. That's where a loop's cursor starts. Take a live cursor at 0 that holds 0x1008, and a dead array of two 8-byte items at 8.
   - If the items are pointers, and the first holds 0x1800, the freeze is accepted. The task wakes with 0x1800, which is in its old stack.
   - If they're numbers, with a length of 3 in a dead slot at 24, the freeze is accepted, and neither item comes back. An item with an unknown tag is lost in the same way.
   - With the cursor at 0x1010, both freezes are refused. Should a caller be told when a freeze has passed over such a fault?
2. **Nothing refuses a stack that's above its flag bits.** Take the layout of the ticket's case 1 with 16 flag bits, on a stack at 2^48 + 0x1000, with a pointer to the slot at 8. The freeze is accepted, that slot is dropped, and the pointer comes back as 0x0001_0000_0000_1008. A thaw puts a task on such a stack with no error if its pointers with flags are null at the time. Should the freeze or the thaw be refused?
3. **A pointer to other memory is moved once a stack has covered its target.** With that layout and no flag bits, 0x9008 comes back unchanged. Frozen again there, and thawed at 0x5000, it becomes 0x5008.
4. **Another freezer's layout id is accepted.** One freezer's layout 0 has two live integers, 0x1000 and 42. Another's has a live pointer and a dead slot. Given the first's id, the second changes 0x1000 to 0x9000 and drops the 42.
5. **A stale pointer can get a sound task's thaw refused.** A live cursor at 0, with no flag bits, holds 0x1010, the end of its slot at 8. A dead pointer at 16, with 16 flag bits, leads to a slot at 24. A thaw at 2^48 is refused, though it's accepted if the dead pointer is null. This bears on the open question in NOTES.md.

### Also noticed
`add_layout` slows with the square of the size when one record holds many pointers and many arrays' lengths. It took 0.4 s with 10,000 of each, and 7 s with 40,000. No real frame is likely to have that many, so it isn't counted as a bug.

## 2027-01-09, at b1bd3df: no bug found
A second review of the same code, which looked where the first didn't.

### What was tried
- A whole program with a known answer: a recursive quicksort of tagged items, with a length, cursors and flags, on a stack that grows down. After every step, a second freezer thawed it over noise that looked like addresses. All 20,000 runs, with 1.1 million moves, ended with the right keys, pointers and flags.
- That program in a development build, in a user's test, as JavaScript, and as 100 tasks at once. The cursor and length cases below gave the same answers as JavaScript and as Wasm. `stet prove deps` passed in the user's project.
- Two million random layouts, most of them unsound. All 17 reasons came up, and each was true of the slot that it named.
- One freezer with 500,000 layouts, whose million blocks were thawed on several cores at once. Ids that were negative or too large were refused.
- Callers from before lengths and before flags. Their tests of the public calls pass unchanged, and the demo and the benchmark give the same sizes. The benchmark runs 5% more instructions than before flags, and 7% more than before lengths. Its times were within 3%, by the median of 25 runs on a noisy machine.
- The hashes of 3.5 million similar layouts. 1,518 matched an earlier one, where chance gives about 1,430.

### For the owner to decide
These are more gaps that README.md or NOTES.md names, and that could hurt a user. All were seen, with the same stack and thaw as above.

6. **A cursor to memory that touches the stack is moved or refused.** Put a 16-byte frame at the stack's top, as the demo puts its outer frame, with a live cursor at 0 and a dead slot at 8. The cursor holds 0x3000, the first byte of a buffer just above the stack. It comes back as 0x9010, with no error, though 0x3001 is unchanged. If it holds 0x1000, the end of a buffer just below the stack, the freeze is refused.
7. **An address just outside an array keeps the neighbor, and loses the array.** Take a live field at 0 that's listed in `pointers`, a dead 16-byte slot at 8 and a dead 8-byte slot at 24. With 0x1018, the first slot's end, only the second is kept, and there's no error. `cursors` mends that, but nothing describes an address just before an array, where a backward loop ends. A cursor that holds 0x100F, before a dead array at 16, keeps only the slot at 8.
8. **A dead array can get a sound task refused, if its length is in a live record.** Take a live 8-byte slot at 0 with two 4-byte lengths, of a live array at 8 and a dead array of two pointers at 24. Nothing points to the dead one. If its length is 1 and its stale item holds 0x1800, the freeze is refused, and so it is with a stale length of 2,457. A length in a dead slot of its own avoids this.
9. **A task may not fit back into its own stack.** Take a stack of 112 bytes at 0x1010, with a 48-byte frame aligned to 16 and then a 64-byte frame aligned to 64. The freeze is accepted, but the block needs 128 bytes aligned to 64, so no place in that stack takes it.
10. **A task can wake with another task's bytes as a valid item.** A live cursor at 0 holds 0x1008, the start of a dead 16-byte union whose only case is 1, with a pointer at 8. Its tag is 2. Thawed over bytes that are all 1, it has the tag 1 and the pointer 0x0101_0101_0101_0101. This adds to gap 1.
11. **Two ordinary layouts have the same hash.** Each has a live pointer and a live 8-byte integer. One has 544 bytes, with those at 464 and 112, and the other has 200, with them at 128 and 192. The second's freezer thaws the first's block with no error, and writes both values in the wrong places. The other way round, it panics. It took a search of 104,000 layouts to find a pair, so an accident is as unlikely as README.md says.

### Also noticed
A freezer holds on to the working memory of its largest freeze until it's dropped, and README.md doesn't say so. Four million cursors at a place where two slots touch made a block of 8 MB, and left 190 MB in the freezer.
