import stackfreeze { Frame, Freezer, Layout, Length, LongLength, Slot, StrayPointer }
import ./helpers { cursor, expect_moved, freezer_with, frozen, number, pointer, stack_with, thawed }

fn bytes_at(offset: Size, count: Size, length_at: Size, is_live: Bool, width: Size = 8) -> Slot {
  Slot { offset, size: 1, count, is_live, length: Length { offset: length_at, width } }
}

fn buffer(length_at: Size = 0, width: Size = 8) -> Layout {
  Layout { size: 4104, slots: [number(0), bytes_at(8, 4096, length_at, true, width)] }
}

test "a buffer costs only the bytes that are in use" {
  expect frozen(buffer(), stack_with([(0, 12)])).size() <= 40
  length = each(12, 0, 4096)
  expect_moved(buffer(), stack_with([(0, u64(length))]), [(0, 7 + length)])
}

test "a length that exceeds the count is refused" {
  value: u64 = each(4097, 1 << 32, 1 << 63, u64.max_value())
  expect frozen(buffer(), stack_with([(0, value)])) fails :length_too_large(LongLength {
    frame: 0,
    slot: 1,
    value,
  })
}

test "a length is read at its own width and offset, lowest byte first" {
  (at, width, length) = each((1, 1, 0x02), (1, 2, 0x0102), (2, 4, 1), (6, 2, 0x0fff))
  expect_moved(buffer(at, width), stack_with([(0, 0x0fff_0000_0001_02ff)]), [(0, 7 + length)])
}

test "a stale item in a list of pointers isn't followed" {
  list = Slot { ..bytes_at(8, 16, 0, true), size: 8, pointers: [0] }
  layout = Layout { size: 152, slots: [number(0), list, number(136, false), number(144, false)] }
  items: List<(Int, u64)> = [(8, 0x1088), (16, 0x1090), (24, 0x1800)]

  expect_moved(layout, stack_with(items + [(0, 1)]), [(0, 15), (136, 143)], [(8, 0x9088)])
  expect_moved(
    layout,
    stack_with(items + [(0, 2)]),
    [(0, 23), (136, 151)],
    [(8, 0x9088), (16, 0x9090)],
  )
  expect frozen(layout, stack_with(items + [(0, 3)])) fails :stray_pointer(StrayPointer {
    stored_at: 0x1018,
    target: 0x1800,
  })
}

test "a refusal for a length gives the frame, and the slot as it was listed" {
  var freezer = Freezer.new()
  slots = [number(16), number(0), bytes_at(8, 4, 0, true), number(24)]
  layout = freezer.add_layout(Layout { size: 32, slots })
  frames = [Frame { layout, address: 0x1000 }, Frame { layout, address: 0x1020 }]
  expect freezer.freeze(stack_with([(0, 4), (32, 5)]), 0x1000, frames) fails :length_too_large(
    LongLength { frame: 1, slot: 2, value: 5 }
  )
}

test "a layout with a length of another width, or in its own array, is refused" {
  expect freezer_with(buffer(width: 3)) fails :bad_width(1)
  expect freezer_with(buffer(length_at: 8)) fails :length_misplaced(1)
}

test "a freezer with another length refuses the block" {
  block = frozen(buffer(), stack_with([(0, 12)]))
  fixed = Layout { size: 4104, slots: [number(0), Slot { ..buffer().slots[1], length: none }] }
  other = each(buffer(width: 4), buffer(4, 4), fixed)
  expect thawed(freezer_with(other), block) fails :other_layouts
}

fn dead_buffer(length_at: Size = 8) -> Layout {
  Layout { size: 48, slots: [pointer(0), number(8, false), bytes_at(16, 32, length_at, false)] }
}

test "a pointer to a length, or to an item that isn't in use, keeps the length and its array" {
  offset: u64 = each(0x08, 0x24)
  stack = stack_with([(0, 0x1000 + offset), (8, 3)])
  expect_moved(dead_buffer(), stack, [(0, 18)], [(0, 0x9000 + offset)])
}

test "the length of an array that's dropped isn't judged" {
  expect_moved(dead_buffer(), stack_with([(0, 0), (8, 999)]), [(0, 7)])
}

test "a layout with a length in a pointer is refused" {
  expect freezer_with(dead_buffer(length_at: 0)) fails :length_misplaced(2)
}

test "a live slot keeps no other array that has a length there, and a pointer to it keeps them all" {
  (live, offset, alone) =
    each((0, 0, (0, 1)), (1, 8, (8, 15)), (2, 16, (16, 17)), (3, 24, (24, 28)))
  layout = Layout {
    size: 40,
    slots: [
      bytes_at(0, 8, 8, live == 0, width: 4),
      number(8, live == 1),
      bytes_at(16, 8, 8, live == 2, width: 4),
      bytes_at(24, 8, 12, live == 3, width: 4),
      pointer(32),
    ],
  }

  expect_moved(layout, stack_with([(8, 0x5_0000_0002), (32, 0)]), [alone, (8, 15), (32, 39)])
  expect_moved(
    layout,
    stack_with([(8, 0x5_0000_0002), (32, 0x1000 + u64(offset))]),
    [(0, 1), (8, 17), (24, 28), (32, 39)],
    [(32, 0x9000 + u64(offset))],
  )
  expect frozen(layout, stack_with([
    (8, 0x9_0000_0002),
    (32, 0x1000 + u64(offset)),
  ])) fails :length_too_large(LongLength { frame: 0, slot: 3, value: 9 })
}

test "the pointers in a length's slot are followed when only its array is live" {
  record = Slot { offset: 8, size: 16, pointers: [8], is_live: false }
  layout = Layout { size: 32, slots: [bytes_at(0, 8, 8, true), record, number(24, false)] }
  expect_moved(layout, stack_with([(8, 0), (16, 0x1018)]), [(8, 31)], [(16, 0x9018)])
}

test "too large a length is refused only if its array is kept beyond doubt" {
  neighbor = Slot { offset: 8, size: 24, is_live: false }
  slots = [cursor(0), neighbor, bytes_at(32, 24, 56, false), number(56, false)]
  layout = Layout { size: 64, slots }
  expect_moved(layout, stack_with([(0, 0x1020), (56, 999)]), [(0, 31), (56, 63)], [(0, 0x9020)])
  expect frozen(layout, stack_with([(0, 0x1021), (56, 999)])) fails :length_too_large(LongLength {
    frame: 0,
    slot: 2,
    value: 999,
  })
}

test "a cursor between an array and its own length leaves both in doubt" {
  layout = Layout { size: 24, slots: [cursor(0), number(8, false), bytes_at(16, 8, 8, false)] }
  (length, last) = each((u64(3), 18), (9, 15))
  expect_moved(layout, stack_with([(0, 0x1010), (8, length)]), [(0, last)], [(0, 0x9010)])
}

test "an array that's in doubt has nothing in use if its length is far too large" {
  layout = Layout { size: 40, slots: [cursor(0), number(8, false), bytes_at(16, 24, 8, false)] }
  expect_moved(layout, stack_with([(0, 0x1010), (8, 999)]), [(0, 15)], [(0, 0x9010)])
}

test "a live length doesn't keep a dead array, or get it judged" {
  layout = Layout { size: 4104, slots: [number(0), bytes_at(8, 4096, 0, false)] }
  stack = stack_with([(0, each(4096, 4097))])
  expect frozen(layout, stack).size() <= 24
  expect_moved(layout, stack, [(0, 7)])
}

// The slot at 0 has the lengths of a live array of numbers, and of a dead array of pointers.
fn two_arrays(are_lengths_live: Bool = true) -> Layout {
  numbers = Slot { ..number(8), count: 2, length: Length { offset: 0, width: 4 } }
  pointers = Slot {
    ..pointer(24),
    count: 2,
    is_live: false,
    length: Length { offset: 4, width: 4 },
  }

  Layout { size: 48, slots: [number(0, are_lengths_live), numbers, pointers, pointer(40)] }
}

test "a live array keeps its length's slot, and not a dead array that has its length there" {
  stack = stack_with([(0, (each(u64(1), 2457) << 32) | 1), (24, 0x1800), (40, 0)])
  expect_moved(two_arrays(each(true, false)), stack, [(0, 15), (40, 47)])
}

test "a pointer to a live length or a live array keeps the dead array too" {
  offset: u64 = each(0, 8, 24)
  words: List<(Int, u64)> = [(0, 0x1_0000_0001), (40, 0x1000 + offset)]
  expect frozen(two_arrays(), stack_with(words + [(24, 0x1800)])) fails :stray_pointer(
    StrayPointer { stored_at: 0x1018, target: 0x1800 }
  )

  expect_moved(
    two_arrays(),
    stack_with(words + [(24, 0x1008)]),
    [(0, 15), (24, 31), (40, 47)],
    [(24, 0x9008), (40, 0x9000 + offset)],
  )
}

test "a cursor between a live length and a live array keeps the dead array, but in doubt" {
  layout = Layout { size: 48, slots: two_arrays().slots[..3] + [cursor(40)] }
  (length, last) = each((u64(1), 31), (2457, 23))
  stack = stack_with([(0, (length << 32) | 2), (24, 0x1800), (40, 0x1008)])
  expect_moved(layout, stack, [(0, last), (40, 47)], [(40, 0x9008)])
}

// Going through the record's pointers for each length would take far longer than a test may.
test "a record with 40,000 pointers and the lengths of 40,000 arrays is accepted quickly" {
  (count, size) = (40_000, 640_000)
  record = Slot { offset: 0, size, pointers: List.filled_by(count, i => 16 * i), is_live: true }
  arrays = List.filled_by(count, i => bytes_at(size + 16 * i, 16, 16 * i + 8, false))
  _ = freezer_with(Layout { size: 2 * size, slots: [record] + arrays })
}
