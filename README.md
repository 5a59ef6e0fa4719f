# stackfreeze
Freezes a waiting task's stack frames into a compact block, and restores them at another address. Only what the task can still use is saved, and pointers that lead into the stack are repaired, even into the middle of a record or an array.

Add it with `stet add DIR scope/stackfreeze`, where DIR is this folder.

```stet
import scope/stackfreeze { Frame, Freezer, Layout, Slot }

fn main() {
  // Describe each waiting point once. One freezer serves any number of tasks.
  var freezer = Freezer.new()
  waiting = freezer.add_layout(Layout {
    size: 1040,
    slots: [
      Slot { offset: 0, size: 8, pointers: [0], is_live: true },
      Slot { offset: 8, size: 1, count: 8, is_live: false },      // Kept, as the pointer leads here.
      Slot { offset: 16, size: 1, count: 1024, is_live: false },  // Dropped.
    ],
  })

  // A stack is some bytes, and the address that the task sees the first of them at.
  var stack = List.filled(4096, u8(0))
  stack.store_le64(0, 0x1000 + 11)
  stack[8..16].copy_from("hi there")
  block = freezer.freeze(stack, 0x1000, [Frame { layout: waiting, address: 0x1000 }])

  var other = List.filled(block.room().size, u8(0))
  _ = freezer.thaw(block, edit other, 0x9000)
  pointer = Int(other.load_le64(0) - 0x9000)
  Console.print("{block.size()} bytes: {other[pointer..16].utf8_lossy()}")  // 22 bytes: there
}
```

| Call | What it does |
|-|-|
| `freezer.add_layout(layout)` | Checks a layout, and returns its id. Fails with a `BadLayout`. |
| `freezer.freeze(stack, address, frames)` | Returns a `Block`. List the frames from the lowest address up, whichever way the stack grows, and pass the whole stack. Fails with a `FreezeError`. |
| `block.room()` | The size and alignment of the memory that a thaw needs. |
| `block.size()` | How many bytes the block holds. |
| `freezer.thaw(block, edit stack, address)` | Restores the frames at the start of `stack`, as far apart as they were, and returns their new addresses. Fails with a `ThawError`. |

demo/ is a notification service with a million waiting tasks, whose stacks grow down. Build it with `stet build demo/main.stet -o tmp/demo`, and run `tmp/demo`.

## Describing a frame
- A slot is one object, and is kept or dropped whole. For an array, `size` and `pointers` describe one item, and `count` says how many there are.
- A slot that isn't live is still kept if a pointer in a kept slot leads to any of its bytes. So declare every slot whose address is taken. A pointer that leads into the stack but to no slot makes `freeze` fail.
- Pointers have 64 bits, lowest byte first, and needn't be aligned. One that may be just past its object, as the end of a range is, goes in `cursors` and not in `pointers`.
- A field that's declared as a pointer has to hold one, or null, whenever its slot is kept. There are no unions, so give each case a layout of its own.
- Spill the task's registers into a frame before you freeze it. Pointers to the stack from other memory aren't repaired.

## Size and speed
A block holds the kept slots' plain bytes, 1 to 9 bytes for each pointer (2 or 3 for most that lead into the stack), about 2 for each frame and each slot that only a pointer keeps, and a header of about 8.

The demo's million tasks wait in 68 bytes each, and the whole run takes 0.7 s and 115 MB. bench/ has varied stacks of eight frames and 1,540 bytes, which become 480. On one core, each takes about 1.1 µs to set up and freeze, and 0.45 µs to thaw.

A freezer keeps up to 32 bytes for each pointer that a layout declares, in every item of an array, whether or not it's live.

## What's proved
These are claims on the calls above and on `Block`, for every layout, stack and address. Their words are defined in src/task.stet and src/layout.stet, from the layouts as you declared them. A slot is *needed* if it's live, or if a chain of pointers of any length leads to it from a live one. A cursor that's where two slots touch leads to both.

After a thaw by the freezer that froze the block, whatever else that has frozen or been given since:
- **Every value survives.** Each byte of a needed slot that isn't part of a declared pointer is as it was. So an integer that looks like an address is never adjusted.
- **Each pointer returns to the same byte of the same object.** That holds for every pointer in a needed slot. One that led to no slot, as null and pointers to other memory do, is as it was.
- **Nothing but the needed slots is written.** Nor does the block hold any other slot.
- **The frames** have their layouts, and are aligned, inside the new stack and as far apart as they were.

What's accepted:
- `add_layout` accepts a layout exactly when its alignment is a power of two, each slot has a byte and is inside the frame, each pointer is inside its item, and no two slots or pointers overlap. A refusal changes nothing.
- `freeze` accepts a stack exactly when it avoids both ends of the address space, its frames are known, aligned, inside it and in order, and no pointer in a needed slot leads into the stack but to no slot. That last test leaves out slots that are needed only through a cursor between two slots. It always ends, and never panics.
- `block.room()` gives the frames' strictest alignment, and the distance from the first frame, rounded down to that, to the end of the last. It never panics.
- `thaw`, by that freezer, accepts memory exactly when it has that room and avoids both ends of the address space. With any freezer, it ends, never accepts other memory, and writes nothing if it refuses.

proved.stet joins a freeze and a thaw into one claim. As a check on the definitions, it also proves the main promises for one frame in terms of bare bytes.

## Where the proofs stop
- They believe your layouts. A pointer that isn't declared is an integer to them, and they can't see pointers into the stack from other memory. An id that came from another freezer means this freezer's layout of that number.
- They know a pointer only by its address at the freeze. A pointer to other memory is taken for a stack pointer if a thaw has put the stack over its target, and so is a cursor that's on the stack's edge. So keep a gap between a stack and anything else that its task points to.
- They're about calls that return, and don't cover running out of memory. That `add_layout` and `thaw` don't panic is only tested, and their unproved indexes and sums are checked at run time.
- A thaw with the wrong layouts is caught at run time by a 32-bit hash of each layout. If that hash differs for just one frame, the refusal is proved, however many frames there are. Hashes can also match by chance, which was measured at about one mistake in two billion. After such a miss, the thaw may write wrong bytes into the stack, or panic.

## What's only tested
- That a second freezer with the same layouts thaws a block, and that other layouts give other hashes.
- Which error a refusal gives, and the positions and addresses in it.
- How many bytes a block takes.
- That a thawed task can be frozen again. Each move that's accepted is proved. Tests have tasks take turns on stacks that are never cleared, and find that many moves give the same bytes as one, in a block of the same size.

Tests also compare every byte with a plain model (tests/), on random stacks full of integers that look like addresses. The scripts in test/ run a million tasks, and one stack of a million frames.
