# stackfreeze
Freezes a waiting task's stack frames into a compact block, and restores them at another address. Only what the task can still use is saved, and pointers that lead into the stack are repaired, even into the middle of a record or an array.

Add it with `stet add DIR scope/stackfreeze`, where DIR is this folder.

```stet
import scope/stackfreeze { Frame, Freezer, Layout, Slot }

fn main() {
  // Describe each waiting point once. One freezer serves any number of tasks.
  var freezer = Freezer.new()
  waiting = freezer.add_layout(Layout {
    size: 1040,
    slots: [
      Slot { offset: 0, size: 8, pointers: [0], is_live: true },
      Slot { offset: 8, size: 1, count: 8, is_live: false },      // Kept, as the pointer leads here.
      Slot { offset: 16, size: 1, count: 1024, is_live: false },  // Dropped.
    ],
  })

  // A stack is some bytes, and the address that the task sees the first of them at.
  var stack = List.filled(4096, u8(0))
  stack.store_le64(0, 0x1000 + 11)
  stack[8..16].copy_from("hi there")
  block = freezer.freeze(stack, 0x1000, [Frame { layout: waiting, address: 0x1000 }])

  var other = List.filled(block.room().size, u8(0))
  _ = freezer.thaw(block, edit other, 0x9000)
  pointer = Int(other.load_le64(0) - 0x9000)
  Console.print("{block.size()} bytes: {other[pointer..16].utf8_lossy()}")  // 22 bytes: there
}
```

| Call | What it does |
|-|-|
| `freezer.add_layout(layout)` | Checks a layout, and returns its id. Fails with a `BadLayout`. |
| `freezer.freeze(stack, address, frames)` | Returns a `Block`. List the frames from the lowest address up, whichever way the stack grows, and pass the whole stack. Fails with a `FreezeError`. |
| `block.room()` | The size and alignment of the memory that a thaw needs. |
| `block.size()` | How many bytes the block holds. |
| `freezer.thaw(block, edit stack, address)` | Restores the frames at the start of `stack`, as far apart as they were, and returns their new addresses. Fails with a `ThawError`. |

demo/ is a notification service with a million waiting tasks, whose stacks grow down. Build it with `stet build demo/main.stet -o tmp/demo`, and run `tmp/demo`.

## Describing a frame
- A slot is one object, and is kept or dropped whole. For an array, `size` and `pointers` describe one item, and `count` says how many there are.
- A slot that isn't live is still kept if a pointer in a kept slot leads to any of its bytes. So declare every slot whose address is taken. A pointer that leads into the stack but to no slot makes `freeze` fail.
- Pointers have 64 bits, lowest byte first, and needn't be aligned. One that may be just past its object, as the end of a range is, goes in `cursors` and not in `pointers`.
- A field that's declared as a pointer has to hold one, or null, whenever its slot is kept. There are no unions, so give each case a layout of its own.
- Spill the task's registers into a frame before you freeze it. Pointers to the stack from other memory aren't repaired.

## Size and speed
A block holds the kept slots' plain bytes, 1 to 9 bytes for each pointer (2 or 3 for most that lead into the stack), about 2 for each frame and each slot that only a pointer keeps, and a header of about 8.

The demo's million tasks wait in 68 bytes each, and the whole run takes 0.7 s and 115 MB. bench/ has varied stacks of eight frames and 1,540 bytes, which become 480. On one core, each takes about 1.1 µs to set up and freeze, and 0.45 µs to thaw.

## What's proved
- A saved pointer reads back correctly, wherever it is in a block. A relative reference comes back as its distance added to the new address, and any other pointer as it was. Choosing which are relative, and working out the distance, are only tested.
- A refused thaw writes nothing, and a thaw never succeeds in memory that's smaller or less aligned than `block.room()` says.
- In a layout that's accepted, each slot is inside its frame, each pointer is inside its item, and no two slots overlap.
- When a slot is found for a byte of a frame, that byte is between the slot's recorded start and end. That one is always found is only tested.

## What's only tested
The promises about a whole move: that live values survive, that each stack pointer returns to the same byte of the same object, that reachable slots are kept and others aren't, that integers are never adjusted, and that nothing else is written. They're tested by examples, and by comparing every byte with a plain model (tests/) on random stacks full of integers that look like addresses. So is the rule that sound layouts and stacks are accepted. The scripts in test/ run a million tasks, and one stack of a million frames.

Indexes and sums that aren't proved are checked at run time. A thaw with the wrong layouts is caught by a 32-bit hash, which misses about one such mistake in four billion.
