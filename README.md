# stackfreeze
This package is for a runtime with so many waiting tasks that it can't afford a full stack for each. It *freezes* a waiting task's stack frames into a compact block, so that the stack can be used for something else. Later it *thaws* the block, which restores the frames at any suitably aligned address. It saves only what the task can still use, and it repairs the pointers that lead into the stack, even into the middle of a record or an array.

## Freezing and thawing a task
Add the package with `stet add DIR scope/stackfreeze`, where DIR is this folder.

For each point where a task can wait, you give a freezer the *layout* of the frame there. A layout lists the frame's *slots*. Each slot is one object, such as a number, a pointer, a record or an array, and says where it holds pointers. A slot is *live* if the task may use it by name after it resumes, and otherwise it's *dead*. A freeze *keeps* the live slots and the slots that they lead to, however indirectly, and drops the rest.

This program freezes a task at 0x1000, thaws it at 0x9000, and prints `22 bytes: there`.

```stet
import scope/stackfreeze { Frame, Freezer, Layout, Slot }

fn main() {
  // Describe each waiting point once. One freezer serves any number of tasks.
  var freezer = Freezer.new()
  waiting = freezer.add_layout(Layout {
    size: 1040,
    slots: [
      Slot { offset: 0, size: 8, pointers: [0], is_live: true },
      Slot { offset: 8, size: 1, count: 8, is_live: false },      // Kept, as the pointer leads here.
      Slot { offset: 16, size: 1, count: 1024, is_live: false },  // Dropped.
    ],
  })

  // A stack is some bytes, and the address that the task sees the first of them at.
  var stack = List.filled(4096, u8(0))
  stack.store_le64(0, 0x1000 + 11)
  stack[8..16].copy_from("hi there")
  block = freezer.freeze(stack, 0x1000, [Frame { layout: waiting, address: 0x1000 }])

  var other = List.filled(block.room().size, u8(0))
  _ = freezer.thaw(block, edit other, 0x9000)
  pointer = Int(other.load_le64(0) - 0x9000)
  Console.print("{block.size()} bytes: {other[pointer..16].utf8_lossy()}")  // 22 bytes: there
}
```

| Call | What it does |
|-|-|
| `freezer.add_layout(layout)` | It checks a layout, and returns its id. It fails with a `BadLayout`, which gives the reason and any slot that's at fault. |
| `freezer.freeze(stack, address, frames)` | It returns a `Block`. List the frames from the lowest address up, whichever way the stack grows, and pass the whole stack. It fails with a `FreezeError`. |
| `block.room()` | It returns the size and alignment of the memory that a thaw needs. |
| `block.size()` | It returns how many bytes the block holds. |
| `freezer.thaw(block, edit stack, address)` | It restores the frames at the start of `stack`, as far apart as they were, and returns their new addresses. It fails with a `ThawError`, and then writes nothing. |

A stack can't start at address 0 or include the highest address, since a pointer into it, or just past it, could be taken for null.

A thaw writes only the bytes that were saved. The rest of the new stack may still hold another task's old bytes, so clear it first if you mind that.

The folder demo/ has a notification service with a million waiting tasks, whose stacks grow down. Build it with `stet build demo/main.stet -o tmp/demo`, and run `tmp/demo`.

## Describing a frame
- For an array, a slot's `size` and `pointers` describe one item, and `count` says how many items there are. All of a kept slot is saved, unless you give it [a length or a tag](#lengths-and-tags).
- A dead slot is kept if a pointer in a kept slot leads to any of its bytes. So declare every slot whose address is taken. A pointer that leads into the stack but to no slot is *stray*, and makes `freeze` fail with `:stray_pointer`. There's [one exception](#slots-that-are-in-doubt).
- Pointers have 64 bits, lowest byte first, and needn't be aligned.
- A *cursor* is a pointer that may also be just past its object, as the end of a range is. List it in `cursors` and not in `pointers`.
- A field that's declared as a pointer has to hold one, or null, whenever it's saved. If it only sometimes does, give its slot a length or a tag.
- Spill the task's registers into a frame before you freeze it. Pointers to the stack from other memory aren't repaired, and don't keep a slot.

## Lengths and tags
A frame's own contents can say how much of a slot matters. A *length* says how many of an array's items hold values, and a *tag* says which case of a union an item holds. The bytes that they select are *in use*, and so is all of a slot that has neither. Bytes that aren't in use aren't saved, followed or written by a thaw, so they may hold anything.

```stet
import scope/stackfreeze { Case, Frame, Freezer, Layout, Length, Slot, Tag }

fn main() {
  var freezer = Freezer.new()
  reading = freezer.add_layout(Layout {
    size: 4120,
    slots: [
      // A buffer, with its length in another slot.
      Slot { offset: 0, size: 8, is_live: true },
      Slot {
        offset: 8,
        size: 1,
        count: 4096,
        is_live: true,
        length: Length { offset: 0, width: 8 },
      },

      // A union of nothing, an integer and a pointer, with its tag in its first byte.
      Slot {
        offset: 4104,
        size: 16,
        is_live: true,
        tag: Tag {
          offset: 0,
          width: 1,
          cases: [
            Case { value: 0, size: 0 },
            Case { value: 1, size: 16 },
            Case { value: 2, size: 16, pointers: [8] },
          ],
        },
      },
    ],
  })

  var stack = List.filled(8192, u8(0))
  stack.store_le64(0, 12)
  stack[8..20].copy_from("hello, world")
  stack[4104] = 2
  stack.store_le64(4112, 0x1000 + 15)  // With the tag 1, this would come back unchanged.
  block = freezer.freeze(stack, 0x1000, [Frame { layout: reading, address: 0x1000 }])

  var other = List.filled(block.room().size, u8(0))
  _ = freezer.thaw(block, edit other, 0x9000)
  pointer = Int(other.load_le64(4112) - 0x9000)
  Console.print("{block.size()} bytes: {other[pointer..20].utf8_lossy()}")  // 47 bytes: world
}
```

- A length or a tag is an unsigned number of 1, 2, 4 or 8 bytes, lowest byte first, at any alignment.
- **A length** is at an offset in the frame, and says how many items, from the first, are in use. It lies wholly in one other slot, outside its pointers and cursors, and that slot has no length or tag. Arrays may share a length.
- **Declare an array live if the task uses it directly,** and not only through a pointer. A live array keeps its length's slot, but a live length doesn't keep an array, and nor does another live array that has its length there. A dead array that no pointer reaches is dropped, and its length and items aren't judged.
- A pointer or a cursor that leads to an array, or to its length's slot, keeps that slot and every array whose length is in it. That holds even if what it leads to is live.
- **A tag** is at an offset in each item, and picks that item's case. The tag and the case's `size` bytes from the item's start are in use, and only that case's `pointers` and `cursors` count. The slot itself declares none. An array may have both a length and a tag.
- **An item has only one tag.** So a union inside a union, or two in one item, can't be described. Outside an array, give each of a record's unions a slot of its own, though a pointer to one then doesn't keep the others.
- A pointer to bytes that aren't in use keeps their slot and is repaired, but brings no more of it into use.
- `freeze` fails with `:length_too_large` if a kept array's length exceeds its `count`, and with `:unknown_tag` if a kept item's tag has no case. Both give the frame, the slot's position in the layout's list and the value, and the second gives the item. Items past a length aren't judged.

## Flags
A slot can say that up to 16 top bits of its pointers are flags, such as a type code, a memory color or a counter. Without that, a pointer that has them set is taken to lead to other memory.

```stet
import scope/stackfreeze { Frame, Freezer, Layout, Slot }

fn main() {
  var freezer = Freezer.new()
  waiting = freezer.add_layout(Layout {
    size: 16,
    slots: [
      Slot { offset: 0, size: 8, pointers: [0], flag_bits: 8, is_live: true },
      Slot { offset: 8, size: 8, is_live: false },
    ],
  })

  var stack = List.filled(4096, u8(0))
  stack.store_le64(0, 0x2a00_0000_0000_100b)  // The flags are 0x2a, and the address is 0x100b.
  block = freezer.freeze(stack, 0x1000, [Frame { layout: waiting, address: 0x1000 }])

  var other = List.filled(block.room().size, u8(0))
  _ = freezer.thaw(block, edit other, 0x9000)
  Console.print("{block.size()} bytes: {other.load_le64(0).hex(16)}")  // 23 bytes: 2a0000000000900b
}
```

- `flag_bits` is 0 unless you set it, and holds for all the slot's pointers and cursors, in every item and every case. `add_layout` fails with `:too_many_flag_bits` if it's over 16, even in a slot with no pointers. It's part of the layout, so a freezer that has another number refuses the block.
- A pointer's *address* is its value with those bits cleared. That alone decides what it leads to and keeps, whether it's repaired and whether the freeze is refused, and it's the `target` of a `:stray_pointer`.
- A repaired pointer comes back with its new address and its old flags. One that leads to no slot, as a null with flags does, comes back with all 64 bits as they were.
- **Keep stacks below the flag bits,** which with 16 of them means below 2^48. `freeze` and `thaw` fail with `:bad_stack_address` if the address just past the whole stack that you pass would reach the flag bits of any slot in the task's frames. What the slots hold, and whether they're kept, makes no difference, and layouts that the task doesn't use don't count. `block.room()` doesn't warn of that, but a refused thaw writes nothing, and the block can still be thawed lower down.

## Slots that are in doubt
Where two slots touch, a cursor may be the end of the first or the start of the second, and its address can't say which. So a freeze keeps both, even if one is a large dead buffer. A slot is *in doubt* if it's kept only because of such a cursor, either directly or through other slots. That's common, since a loop's cursor starts at its array's first byte.

A slot that's in doubt may be full of stale values, so it never gets a freeze refused. Its pointers that lead to slots are repaired as usual, and keep those slots. But **its faults are passed over, with no error:**
- A stray pointer is saved as it is, so it still leads to the old stack after a thaw.
- An array with too large a length, or an item with an unknown tag, has nothing in use, so it isn't saved.

To have a slot always checked, make it live.

## Loops that run backward
**An address just before an array doesn't keep it,** even in a cursor. That's where a backward loop ends, but the address can't say which slot is meant. So the neighbor there is kept, and the array is dropped with no error. To keep the array, declare it live, or keep a pointer to it in a live slot.

The cursor is repaired only if it leads to a slot, so declare a dead slot for any padding just before the array. In padding, the cursor makes `freeze` fail, and below the stack, it's left as it was.

## Size and speed
A block holds the kept slots' plain bytes in use, 1 to 9 bytes for each pointer (2 or 3 for most that lead into the stack), about 2 for each frame and each slot that only a pointer keeps, and a header of about 8. A pointer in a slot with flag bits takes 2 more than its address would alone. A kept slot with a length or a tag takes about 3 more, and each tagged item within its length takes 1, or more if its tag has over 127 cases. Items past a length take no space and no time.

The demo's million tasks wait in 68 bytes each, and the whole run takes 0.7 s and 115 MB. The benchmark in bench/ has varied stacks of eight frames and 1,540 bytes, which become 480. On one core, each takes about 1.1 µs to set up and freeze, and 0.45 µs to thaw.

A freezer keeps up to 32 bytes for each pointer that a layout declares, in every item of an array, whether or not it's live. For a slot with a length or a tag, it keeps them for just one item of each case. The time that `add_layout` takes grows about in step with the layout's slots, its cases and those pointers. So an array of pointers with no length or tag takes time by its count, which is about 50 ms for ten million items. One record with 40,000 pointers and the lengths of 40,000 arrays takes about 60 ms.

Once a freeze has returned, accepted or refused, the freezer holds at most 4 MB more than it did with its layouts alone. It reuses that memory, and frees it after a large freeze. The runtime may cache what's freed, so the process doesn't always shrink by as much.

## What's proved
The compiler proves what follows for every layout, stack and address, from claims on the calls above and on `Block`. The claims' words are defined in src/task.stet and src/layout_terms.stet, from the layouts as you declared them.

A slot is *needed* if it's live, if it holds a needed array's length, or if a pointer in use in a needed slot reaches it, however long the chain. A pointer *reaches* the slot that it leads to. If that's an array or holds a length, it reaches the length's slot and every array whose length is in it. A cursor that's where two slots touch leads to both.

These promises hold after a thaw by the freezer that froze the block, even if it has since frozen other tasks or been given more layouts:
- **Every value in use survives.** Each byte in use of a needed slot that isn't part of a pointer in use is as it was. So an integer that looks like an address is never adjusted, even where another case has a pointer.
- **Each pointer returns to the same byte of the same object.** That holds for every pointer in use in a needed slot. One that led to no slot, as null and pointers to other memory do, is as it was.
- **Each of those pointers has the flags that it had.**
- **Nothing is written but the needed slots' bytes in use.** Nor does the block hold any other slot.
- **Other bytes have no effect.** Take two tasks that agree on every byte that either has in use in a needed slot. Both are moved or both are refused, and they leave the same bytes in the same memory.
- **The frames** have their layouts, and are aligned, inside the new stack and as far apart as they were.

**What the flags hold makes no difference to a freeze.** Two tasks that differ only in their pointers' flags are both accepted or both refused, and their blocks hold the same slots.

It's also proved which inputs each call accepts:
- `add_layout` changes nothing if it refuses. It accepts a layout exactly when:
  - its alignment is a power of two
  - each slot has a byte, is inside the frame and has at most 16 flag bits
  - each pointer is inside its item, and no two slots or pointers overlap
  - each length and tag keeps the rules above, and each tag is inside its item and has cases
  - each case has a value of its own that the tag can hold, no more bytes than the item, and pointers that are inside those bytes, off the tag and apart.
- `freeze` always ends, and never panics. It accepts a stack exactly when:
  - the stack avoids both ends of the address space
  - its frames are known, aligned, inside it and in order
  - the address just past it is below the flag bits of every slot in those frames
  - no needed slot has a fault, leaving aside those that are in doubt. A *fault* is too large a length, an unknown tag within the length, or a stray pointer that's in use.
- `block.room()` gives the frames' strictest alignment, and the distance from the first frame, rounded down to that, to the end of the last. It never panics.
- `thaw`, by the freezer that froze the block, accepts memory exactly when:
  - it has that size and alignment, and avoids both ends of the address space
  - the address just past it is below the flag bits of every slot in the task's frames.
- With any freezer, `thaw` ends, never accepts memory that fails the first of those tests, and writes nothing if it refuses.

The file proved.stet joins a freeze and a thaw into one claim, and compares the freezes and the moves of two tasks. As a check on the definitions, laws/one_frame.stet proves some of these promises again for a single frame, in terms of bare bytes.

## Where the proofs stop
- The proofs believe your layouts. A pointer that isn't declared is an integer to them, and they can't see pointers into the stack from other memory. An id that came from another freezer means this freezer's layout of that number, with no warning, since an id is just a position.
- They allow a fault in a slot that's [in doubt](#slots-that-are-in-doubt) to be passed over. So they don't promise that such a slot's stray pointer is repaired, or that its items with a bad length or tag come back.
- They know a pointer only by its address at the freeze. A pointer to other memory is taken for a stack pointer if a thaw has put the stack over its target, and so is a cursor that's on the stack's edge. A freeze then moves it or refuses it. So keep a gap between a stack and anything else that its task points to.
- They're about calls that return, and don't cover running out of memory. That `add_layout` and `thaw` don't panic is only tested, and their unproved indexes and sums are checked at run time.
- A thaw with the wrong layouts is caught at run time by a 32-bit hash of each layout. If that hash differs for just one frame, the refusal is proved, however many frames there are. Hashes can also match by chance, which was measured at about one mistake in two billion. After such a miss, the thaw may write wrong bytes into the stack, or panic.

## What's only tested
Tests check the following, and no proof covers it.
- A second freezer with the same layouts thaws a block. Other layouts, lengths, tags, cases or numbers of flag bits give other hashes, so a freezer that has those refuses it.
- A refusal gives the right error, with the right positions, addresses and values in it.
- A block takes about as many bytes as this page says, and flags add at most 2 to a pointer. Bytes that aren't in use make no difference to its size.
- Items past a length take no time.
- A freezer holds at most 4 MB more after a freeze, and the work of adding a layout grows in step with its description.
- A thawed task can be frozen again. Each move that's accepted is proved. Tests have tasks take turns on stacks that are never cleared, and find that many moves give the same bytes as one, in a block of the same size. That leaves out a task that keeps a stale item with an unknown tag, since a thaw doesn't write that tag.

Tests also compare every byte with a plain model, tests/model.tests, on random stacks full of integers that look like addresses. The scripts in test/ run a million tasks, one stack of a million frames, a list of four million unions, and one of four million pointers with flags. Another measures a freezer after freezes of many shapes and sizes.

## Where the code is
The public calls are in stackfreeze.stet, and the rest is in src/. Lemmas that would get in the code's way are in src/proofs/. NOTES.md has the rules that a change has to keep.

| Job | Modules in src/ |
|-|-|
| Adding a layout | `layout` has the types that you fill in, and `layout_check` judges them. Then `plan` and `items` work out what each freeze and thaw will copy. |
| Freezing | `freezing` runs a freeze and limits its memory, and `places` checks where the frames are. Then `saving` writes the block, while `item_reader` reads lengths and tags, and `search` adds what's needed to `kept_slots`. The refusals are in `freeze_error`. |
| Thawing | `thawing` restores the frames. |
| What both share | `block` and `coding` say how a block is stored, and `stack_address` says where a stack may be. |
| Stating claims | `task`, `layout_terms` and `format` define the words that claims use. |
