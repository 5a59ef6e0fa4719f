// Answers at the edges of the rules: which of several faults is named, and what a second move does.
import stackfreeze { Block, Case, Frame, Freezer, Layout, LayoutId, Room, Slot, Tag }
import ./helpers {
  checked_thaw, cursor, expect_moved, freezer_with, frozen, memory_with, moved, number, pointer,
  stack_size, stack_with, thawed,
}

const plain = Layout { size: 16, slots: [pointer(0), number(8, is_live: false)] }
const flagged = Layout { ..plain, slots: [Slot { ..pointer(0), flag_bits: 16 }, plain.slots[1]] }
const limit: u64 = 1 << 48

const bad_address =
  "the stack is at address 0, or reaches the end of the address space or a slot's flag bits"

// The words that a freeze is refused with, if it has frames at these offsets in its stack.
fn freeze_refusal(layout: Layout, stack: [u8], address: u64, offsets: [u64] = [0]) -> Text? {
  var freezer = freezer_with(layout)
  frames = offsets.map(offset => Frame { layout: LayoutId(0), address: address + offset })
  _ = freezer.freeze(stack, address, frames) catch e { return "{e}" }
  none
}

fn thaw_refusal(layout: Layout, block: Block, address: u64, size: Size) -> Text? {
  freezer = freezer_with(layout)
  _ = thawed(freezer, block, address, size) catch e { return "{e}" }
  none
}

test "a freeze names a misplaced frame before a stack that reaches the flag bits" {
  stack = stack_with([(0, 0)])
  expect freeze_refusal(flagged, stack, limit, [4]) == "frame 0 isn't aligned as its layout asks"
  expect freeze_refusal(flagged, stack, limit, [8184]) == "frame 0 isn't wholly inside the stack"
  expect freeze_refusal(flagged, stack, limit, [0, 8])
    == "frame 1 starts below the end of the one before it"
  expect freeze_refusal(flagged, stack, limit) == bad_address
}

test "a freeze names a bad stack address before a misaligned frame at 0, or a stray pointer" {
  expect freeze_refusal(flagged, stack_with([(0, 0)]), 0, [4]) == bad_address
  expect freeze_refusal(flagged, stack_with([(0, limit - 8)]), limit - 8192) == bad_address
}

test "a thaw names the address 0 first, then its room, then other layouts, then the flag bits" {
  block = frozen(flagged, stack_with([(0, 0)]))
  expect thaw_refusal(flagged, block, limit + 4, size: 8)
    == "the stack's address isn't a multiple of 8"
  expect thaw_refusal(flagged, block, limit, size: 8)
    == "the stack is smaller than the 16 bytes that are needed"
  expect thaw_refusal(flagged, block, limit, size: 16) == bad_address
  expect thaw_refusal(flagged, block, 0, size: 8) == bad_address

  other = Layout { ..flagged, slots: [flagged.slots[0], number(8)] }
  expect thaw_refusal(other, block, limit, size: 16)
    == "the block was frozen with layouts that this freezer doesn't have"
}

test "a thaw needs the frames' alignment, even if the stack that they came from lacked it" {
  layout = Layout { size: 16, alignment: 16, slots: [number(0)] }
  var freezer = freezer_with(layout)
  stack = stack_with([])[..24]
  block = freezer.freeze(stack, 0x1008, [Frame { layout: LayoutId(0), address: 0x1010 }])
  expect block.room() == Room { size: 16, alignment: 16 }
  expect thaw_refusal(layout, block, 0x1008, size: 24)
    == "the stack's address isn't a multiple of 16"
  expect thawed(freezer, block, 0x1010, size: 24) == stack[8..16] + List.filled(16, u8(0xee))
}

test "a pointer to other memory is moved once a stack has put a slot over its target" {
  first = stack_with([(0, 0x9008)])
  expect_moved(plain, first, [(0, 7)])

  var second = moved(plain, first)
  second.store_le64(8, 42)
  expect moved(plain, second, from: 0x9000, to: 0x5000, filling: 0x11)
    == memory_with(second, [(0, 15)], [(0, 0x5008)], filling: 0x11)
}

test "a pointer to other memory is refused once a stack has covered its target with no slot" {
  first = stack_with([(0, 0x9800)])
  expect_moved(plain, first, [(0, 7)])
  expect freeze_refusal(plain, moved(plain, first), 0x9000)
    == "the pointer at 0x9000 leads to 0x9800, in no slot"
}

test "a freezer that lists a slot's pointers in another order refuses the block" {
  record = Slot { offset: 0, size: 16, pointers: [0, 8], is_live: true }
  layout = Layout { size: 16, slots: [record] }
  stack = stack_with([(0, 0x1008), (8, 0)])
  expect_moved(layout, stack, [(0, 15)], [(0, 0x9008)])

  other = freezer_with(Layout { size: 16, slots: [Slot { ..record, pointers: [8, 0] }] })
  expect thawed(other, frozen(layout, stack)) fails :other_layouts
}

test "frames with no bytes keep their places, and count toward the room" {
  var freezer = Freezer.new(), memory = List.filled(stack_size, u8(0xee))
  (empty, full) = (freezer.add_layout(Layout { size: 0, slots: [] }), freezer.add_layout(plain))
  places: List<(LayoutId, u64)> = [(empty, 0), (full, 0), (empty, 0x10), (empty, 0x20)]
  stack = stack_with([(0, 0x1008)])
  frames = places.map(((layout, offset)) => Frame { layout, address: 0x1000 + offset })
  block = freezer.freeze(stack, 0x1000, frames)

  expect block.room() == Room { size: 32, alignment: 8 }
  expect checked_thaw(freezer, block, edit memory, 0x9000)
    == places.map(((layout, offset)) => Frame { layout, address: 0x9000 + offset })
  expect memory == memory_with(stack, [(0, 15)], [(0, 0x9008)])
}

test "an unknown tag in doubt isn't written, so the next freeze goes by the new stack's byte" {
  tag = Tag { offset: 0, width: 1, cases: [Case { value: 1, size: 16 }] }
  union = Slot { offset: 8, size: 16, is_live: false, tag }
  layout = Layout { size: 24, slots: [cursor(0), union] }
  var first = stack_with([(0, 0x1008)])
  first[8] = 2
  expect frozen(layout, first).size() == 15

  second = moved(layout, first, filling: 1)
  expect second == memory_with(first, [(0, 7)], [(0, 0x9008)], filling: 1)
  expect frozen(layout, second, 0x9000).size() == 31
  expect moved(layout, second, from: 0x9000, to: 0x5000)
    == memory_with(second, [(0, 23)], [(0, 0x5008)])

  first.store_le64(0, 0x1009)
  expect freeze_refusal(layout, first, 0x1000)
    == "item 0 in slot 1 of frame 0 has the unknown tag 2"
}
