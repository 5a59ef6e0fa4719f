import ./tests/helpers {
  bytes_of, checked_thaw, cursor, freezer_with, frozen, moved, number, pointer, thawed,
}

const old_address: u64 = 0x1000
const new_address: u64 = 0x7f00_0000_0040

// What a stack holds before anything is thawed into it.
const untouched: u64 = 0xeeee_eeee_eeee_eeee

// The words that a move to the new address leaves, for a stack that's just one frame.
fn moved_words(slots: [Slot], words: [u64]) -> List<u64> {
  layout = Layout { size: 8 * words.size, slots }
  moved(layout, bytes_of(words), old_address, new_address).load_le64s(word => word)
}

test "live values come back, and dead slots and padding aren't written" {
  expect moved_words([number(0), number(8, is_live: false), number(24)], [1, 2, 3, 4])
    == [1, untouched, untouched, 4]
}

test "a pointer moves, and an integer with the same bits doesn't" {
  expect moved_words([number(0), pointer(8), number(16)], [7, 0x1003, 0x1003])
    == [7, new_address + 3, 0x1003]
}

test "a pointer that's null or leads to other memory doesn't move" {
  target: u64 = each(0, 0xfff, 0x1008, new_address, u64.max_value())
  expect moved_words([pointer(0)], [target]) == [target]
}

test "a pointer into padding is refused" {
  expect moved_words([number(0), pointer(16)], [1, 2, 0x1008]) fails :stray_pointer(StrayPointer {
    stored_at: 0x1010,
    target: 0x1008,
  })
}

test "pointers between frames are repaired, and each frame keeps its alignment" {
  var freezer = Freezer.new()
  inner = freezer.add_layout(Layout { size: 8, slots: [pointer(0)] })
  outer = freezer.add_layout(Layout { size: 16, slots: [pointer(0), number(8)], alignment: 32 })
  block = freezer.freeze(bytes_of([0, 0, 0, 0, 0, 0, 0x104d, 0, 0x1030, 5]), old_address, [
    Frame { layout: inner, address: 0x1030 },
    Frame { layout: outer, address: 0x1040 },
  ])

  expect block.room() == Room { size: 48, alignment: 32 }
  var stack = bytes_of([9, 9, 9, 9, 9, 9])
  expect freezer.thaw(block, edit stack, 0x20)
    == [Frame { layout: inner, address: 0x30 }, Frame { layout: outer, address: 0x40 }]

  expect stack == bytes_of([9, 9, 0x4d, 9, 0x30, 5])
}

test "a stack with no frames needs no room" {
  var freezer = Freezer.new(), stack = List<u8>()
  block = freezer.freeze(bytes_of([1]), old_address, [])
  expect block.room() == Room { size: 0, alignment: 1 }
  expect freezer.thaw(block, edit stack, 1) == []
}

// Freezes frames of 16 bytes, in a stack of 64 whose words all hold `word`.
fn freeze_at(edit freezer: Freezer, address: u64, frame_addresses: [u64], word: u64 = 0) -> Block {
  layout = freezer.add_layout(Layout { size: 16, slots: [pointer(0)] })
  frames = frame_addresses.map(at => Frame { layout, address: at })
  freezer.freeze(bytes_of([word; 8]), address, frames)
}

test "frames that can't be where the caller says are refused" {
  var freezer = Freezer.new()
  expect freezer.freeze([], old_address, [
    Frame { layout: LayoutId(0), address: old_address },
  ]) fails :unknown_layout(0)

  expect freeze_at(edit freezer, 0, [0]) fails :bad_stack_address
  expect freeze_at(edit freezer, u64.max_value() - 63, []) fails :bad_stack_address
  expect freeze_at(edit freezer, 0x1000, [0x1000, 0x1014]) fails :frame_misaligned(1)
  expect freeze_at(edit freezer, 0x1000, [0xff8]) fails :frame_outside_stack(0)
  expect freeze_at(edit freezer, 0x1000, [0x1038]) fails :frame_outside_stack(0)
  expect freeze_at(edit freezer, 0x1000, [u64.max_value() - 7]) fails :frame_outside_stack(0)
  expect freeze_at(edit freezer, 0x1000, [0x1000, 0x1008]) fails :frame_out_of_order(1)
  expect freeze_at(edit freezer, 0x1000, [0x1020, 0x1000]) fails :frame_out_of_order(1)
}

test "a pointer to a part of the stack that no frame is using is refused" {
  var freezer = Freezer.new()
  target: u64 = each(0x1000, 0x1018, 0x103f)
  expect freeze_at(edit freezer, 0x1000, [0x1008, 0x1020], target) fails :stray_pointer(_)
}

test "a thaw into an unsuitable stack is refused, and writes nothing" {
  var freezer = Freezer.new()
  block = freeze_at(edit freezer, 0x1000, [0x1000, 0x1010])
  expect thawed(freezer, block, 0, size: 32) fails :bad_stack_address
  expect thawed(freezer, block, u64.max_value() - 31, size: 32) fails :bad_stack_address
  expect thawed(freezer, block, 0x2004, size: 32) fails :stack_misaligned(_)
  expect thawed(freezer, block, 0x2000, size: 31) fails :stack_too_small(_)
}

test "a pointer into the middle of a dead array keeps all of it, and not its neighbors" {
  array = Slot { offset: 16, size: 8, count: 3, is_live: false }
  slots = [pointer(0), number(8, is_live: false), array, number(40, is_live: false)]
  byte = u64(each(16, 27, 39))
  expect moved_words(slots, [old_address + byte, 1, 2, 3, 4, 5])
    == [new_address + byte, untouched, 2, 3, 4, untouched]
}

test "the pointers in a reached array of records are followed too" {
  records = Slot { offset: 8, size: 16, count: 2, pointers: [8], is_live: false }
  slots = [pointer(0), records, number(40, is_live: false), number(48, is_live: false)]
  expect moved_words(slots, [0x1008, 0x1028, 0, 6, 0x1030, 7, 8])
    == [new_address + 8, 0x1028, 0, 6, new_address + 48, untouched, 8]
}

test "a cycle is kept only if a live pointer leads into it" {
  slots = [pointer(0), pointer(8, is_live: false), pointer(16, is_live: false)]
  expect moved_words(slots, [0x1010, 0x1010, 0x1008])
    == [new_address + 16, new_address + 16, new_address + 8]

  expect moved_words(slots, [0, 0x1010, 0x1008]) == [0, untouched, untouched]
}

test "a dead pointer may hold anything, unless it's reached" {
  slots = [pointer(0), pointer(8, is_live: false)]
  expect moved_words(slots, [0, 0x1010, 0]) == [0, untouched, untouched]
  expect moved_words(slots, [0x1008, 0x1010, 0]) fails :stray_pointer(_)
}

test "a refused freeze leaves nothing behind for the next" {
  var freezer = Freezer.new(), stack = bytes_of([0, 0, 0])
  slots = [pointer(0), pointer(8, is_live: false)]
  frames = [Frame { layout: freezer.add_layout(Layout { size: 24, slots }), address: old_address }]
  expect freezer.freeze(bytes_of([0x1008, 0x1010, 0]), old_address, frames) fails :stray_pointer(_)

  block = freezer.freeze(bytes_of([0x1008, 42, 0]), old_address, frames)
  _ = freezer.thaw(block, edit stack, new_address)
  expect stack == bytes_of([new_address + 8, 42, 0])
}

test "a chain through 100,000 frames is kept to its end" {
  depth = 100_000
  var freezer = Freezer.new()
  head = freezer.add_layout(Layout { size: 8, slots: [pointer(0)] })
  link = freezer.add_layout(Layout { size: 8, slots: [pointer(0, is_live: false)] })
  frames = List.filled_by(depth, i => Frame {
    layout: if i == depth - 1 { head } else { link },
    address: old_address + u64(8 * i),
  })

  // Each frame points at the one below, and the lowest points outside the stack.
  block = freezer.freeze(bytes_of(frames.map(frame => frame.address - 8)), old_address, frames)
  var stack = List.filled(8 * depth, u8(0))
  expected = freezer.thaw(block, edit stack, new_address).map(frame => frame.address - 8)
  expect stack.load_le64(0) == old_address - 8 and stack[8..] == bytes_of(expected[1..])
}

test "a cursor keeps its array from the first byte to just past the last" {
  slots = [cursor(0), Slot { offset: 16, size: 8, count: 2, is_live: false }]
  byte = u64(each(16, 24, 32))
  expect moved_words(slots, [old_address + byte, 1, 2, 3, 4])
    == [new_address + byte, untouched, 2, 3, untouched]

  expect moved_words(slots, [old_address + each(u64(15), 33), 1, 2, 3, 4]) fails :stray_pointer(_)
}

test "a backward loop's cursor keeps the neighbor, so its array has to be kept another way" {
  (neighbor, array) =
    (number(16, is_live: false), Slot { offset: 24, size: 1, count: 8, is_live: false })
  slots = [cursor(0), pointer(8), neighbor]
  before = new_address + 23
  expect moved_words(slots + [array], [0x1017, 0, 1, 2]) == [before, 0, 1, untouched]
  expect moved_words(slots + [Slot { ..array, is_live: true }], [0x1017, 0, 1, 2])
    == [before, 0, 1, 2]
  expect moved_words(slots + [array], [0x1017, 0x1018, 1, 2]) == [before, before + 1, 1, 2]
}

test "a cursor just before a slot is refused in padding, and isn't repaired below the stack" {
  expect moved_words([cursor(0), number(16)], [0x100f, 1, 2]) fails :stray_pointer(_)
  expect moved_words([number(0), cursor(8)], [1, 0xfff]) == [1, 0xfff]
}

test "a cursor at the end of the stack moves only if a slot ends there" {
  expect moved_words([cursor(0), number(8, is_live: false)], [0x1010, 1]) == [new_address + 16, 1]
  expect moved_words([cursor(0)], [0x1010, 1]) == [0x1010, untouched]
}

test "a cursor between two slots keeps both, and a pointer there only the second" {
  dead = [number(8, is_live: false), number(16, is_live: false)]
  expect moved_words([cursor(0)] + dead, [0x1010, 1, 2]) == [new_address + 16, 1, 2]
  expect moved_words([pointer(0)] + dead, [0x1010, 1, 2]) == [new_address + 16, untouched, 2]
}

test "a stale pointer in a cursor's neighbor is refused only if something else reaches it" {
  slots = [cursor(0), pointer(8), number(16, is_live: false), pointer(24, is_live: false)]
  expect moved_words(slots, [0x1018, 0, 1, 0x1020, 0])
    == [new_address + 24, 0, 1, 0x1020, untouched]
  expect moved_words(slots, [0x1018, 0x1018, 1, 0x1020, 0]) fails :stray_pointer(_)
}

test "another freezer thaws a block only if it has the same layouts" {
  layout = Layout { size: 16, slots: [number(0), pointer(8)] }
  block = frozen(layout, bytes_of([5, old_address]))

  for other in [
    Freezer.new(),
    freezer_with(Layout { ..layout, slots: [number(0), number(8)] }),
    freezer_with(Layout { ..layout, slots: [number(0), cursor(8)] }),
    freezer_with(Layout { ..layout, slots: [number(0, is_live: false), pointer(8)] }),
    freezer_with(Layout { ..layout, size: 1 << 50 }),
  ] {
    expect thawed(other, block, u64.max_value() - 23, size: 16) fails :other_layouts
  }

  reordered = freezer_with(Layout { ..layout, slots: [pointer(8), number(0)] })
  expect thawed(reordered, block, new_address, size: 16) == bytes_of([5, new_address])
}

test "a cursor inside a record leaves no doubt, so a stray pointer there is refused" {
  record = Slot { offset: 8, size: 16, pointers: [0], is_live: false }
  expect moved_words([cursor(0), record], [0x1010, 0x1018, 1, 2]) fails :stray_pointer(_)
}

test "a task waits again at another point, with another task's old bytes in its dead slots" {
  var freezer = Freezer.new()
  dead = [pointer(16, is_live: false), number(24, is_live: false)]
  first = freezer.add_layout(Layout { size: 40, slots: [pointer(0), number(8, false)] + dead })
  second = freezer.add_layout(Layout { size: 40, slots: [pointer(0), number(8)] + dead })
  block = freezer.freeze(bytes_of([0x1008, 1, 0, 2, 3]), old_address, [
    Frame { layout: first, address: old_address },
  ])

  // The last task here left a pointer to one of our dead slots, or to our padding.
  leftover = new_address + each(u64(24), 32)
  var stack = bytes_of([leftover; 5])
  _ = freezer.thaw(block, edit stack, new_address)
  expect stack == bytes_of([new_address + 8, 1, leftover, leftover, leftover])

  // The task runs on, and keeps its pointer's address as a number.
  stack.store_le64(8, stack.load_le64(0))
  again = freezer.freeze(stack, new_address, [Frame { layout: second, address: new_address }])
  stack = bytes_of([untouched; 5])
  _ = freezer.thaw(again, edit stack, old_address)
  expect stack == bytes_of([0x1008, new_address + 8, untouched, untouched, untouched])
}

test "a cursor's dead neighbor may hold another task's pointer to anywhere in the stack" {
  var freezer = Freezer.new()
  slots = [cursor(0), number(8, is_live: false), pointer(16, is_live: false)]
  layout = freezer.add_layout(Layout { size: 32, slots })
  frames = [Frame { layout, address: new_address }]
  block = freezer.freeze(bytes_of([new_address + 8, 7, 0, 0]), new_address, frames)

  leftover = new_address + u64(each(24..=32))
  var stack = bytes_of([leftover; 4])
  _ = freezer.thaw(block, edit stack, new_address)

  // The task moves its cursor to the end of its number, where the neighbor starts.
  stack.store_le64(0, new_address + 16)
  _ = freezer.thaw(freezer.freeze(stack, new_address, frames), edit stack, old_address)
  expect stack == bytes_of([old_address + 16, 7, leftover, leftover])
}

test "a block still thaws after more layouts are added and other tasks are frozen" {
  var freezer = Freezer.new()
  block = freeze_at(edit freezer, 0x1000, [0x1000], word: 0x1004)
  _ = freeze_at(edit freezer, 0x2000, [0x2000, 0x2020], word: 0x2020)

  for address in [old_address, new_address, new_address] {
    expect thawed(freezer, block, address, size: 16) == bytes_of([address + 4, untouched])
  }
}

test "one wrong layout is noticed among several, and so are two that have changed places" {
  var freezer = Freezer.new(), other = Freezer.new()
  right = [number(0), pointer(0), number(0, is_live: false)]
  wrong = each(
    [cursor(0), right[1], right[2]],
    [right[0], cursor(0), right[2]],
    [right[0], right[1], cursor(0)],
    [right[1], right[0], right[2]],
  )

  for slot in wrong { _ = other.add_layout(Layout { size: 8, slots: [slot] }) }
  frames = List.filled_by(3, i => Frame {
    layout: freezer.add_layout(Layout { size: 8, slots: [right[i]] }),
    address: old_address + u64(8 * i),
  })

  block = freezer.freeze(bytes_of([5, old_address, 6]), old_address, frames)
  expect thawed(other, block, new_address, size: 24) fails :other_layouts
}

// Each pair of layouts was found by a search, as one that a hash which forgets can't tell apart:
// the first before a slot's length and tag were hashed too, the second before its flag bits were,
// and the third since.
test "one wrong layout is noticed with 10,000 right ones after it" {
  size = 16_384
  (right, wrong) = each((10_584, 12_144), (1692, 2896), (364, 496))
  var freezer = freezer_with(Layout { size, slots: [number(right)] })
  var other = freezer_with(Layout { size, slots: [number(wrong)] })
  small = Layout { size: 8, slots: [number(0)] }
  layout = freezer.add_layout(small)
  _ = other.add_layout(small)
  frames = [Frame { layout: LayoutId(0), address: old_address }]
    + List.filled_by(10_000, i => Frame { layout, address: old_address + u64(size + 8 * i) })

  var stack = List.filled(size + 8 * 10_000, u8(1))
  block = freezer.freeze(stack, old_address, frames)
  expect checked_thaw(other, block, edit stack, new_address) fails :other_layouts
}
