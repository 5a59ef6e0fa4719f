import stackfreeze { Case, Frame, Freezer, Layout, Length, Slot, Tag, UnknownTag }
import ./helpers {
  cursor, expect_moved, freezer_with, frozen, memory_with, number, pointer, stack_with, thawed,
}

const cases: List<Case> = [
  Case { value: 0, size: 16 },
  Case { value: 1, size: 16, pointers: [8] },
  Case { value: 2, size: 1024 },
]

fn union(listed: [Case] = cases, offset: Size = 0, width: Size = 1) -> Layout {
  item = Slot { offset: 0, size: 1024, is_live: true, tag: Tag { offset, width, cases: listed } }
  Layout { size: 1032, slots: [item, number(1024, false)] }
}

fn union_with(second: Case) -> Layout { union([cases[0], second, cases[2]]) }

fn tagged(tag: u8) -> List<u8> {
  var stack = stack_with([(8, 0x1400)])
  stack[0] = tag
  stack
}

test "a union's word is a pointer only in the case that says so" {
  expect frozen(union(), tagged(0)).size() <= 40
  expect_moved(union(), tagged(0), [(0, 15)])
  expect_moved(union(), tagged(1), [(0, 15), (1024, 1031)], [(8, 0x9400)])
  expect_moved(union(), tagged(2), [(0, 1023)])
}

test "a tag that has no case is refused" {
  expect frozen(union(), tagged(3)) fails :unknown_tag(UnknownTag {
    frame: 0,
    slot: 0,
    item: 0,
    value: 3,
  })
}

test "each item within the length goes by its own tag, and the others aren't judged" {
  options = [Case { value: 0, size: 0 }, Case { value: 1, size: 8, pointers: [0] }]
  array = Slot {
    offset: 8,
    size: 16,
    count: 4,
    is_live: true,
    length: Length { offset: 0, width: 2 },
    tag: Tag { offset: 15, width: 1, cases: options },
  }

  layout = Layout {
    size: 80,
    slots: [Slot { offset: 0, size: 2, is_live: true }, array, number(72, false)],
  }

  var stack = stack_with([(8, 0x1048), (24, 0x1048), (40, 0x1048), (56, 0x1048)])
  for item, tag in [u8(1), 0, 9, 9] { stack[23 + 16 * item] = tag }

  stack.store_le16(0, 2)
  expect_moved(layout, stack, [(0, 1), (8, 15), (23, 23), (39, 39), (72, 79)], [(8, 0x9048)])
  stack.store_le16(0, 3)
  expect frozen(layout, stack) fails :unknown_tag(UnknownTag {
    frame: 0,
    slot: 1,
    item: 2,
    value: 9,
  })
}

test "all of a wide tag is in use, wherever its case's bytes end" {
  (size, value) = (each(0, 2, 3, 7, 11, 12), u64.max_value() - 1)
  layout = union([Case { value, size }, Case { value: 0xfe, size: 1024 }], offset: 3, width: 8)
  expect_moved(layout, stack_with([(3, value)]), [(0, size - 1), (3, 10)])
}

test "each of a tag's many cases is found" {
  many = List.filled_by(1000, i => Case { value: u64(i * 37 % 1000 * 3), size: i })
  case = many[each(0, 27, 500, 999)]
  stack = stack_with([(1022, case.value)])
  expect_moved(union(many, 1022, 2), stack, [(0, case.size - 1), (1022, 1023)])
  expect frozen(union(many, 1022, 2), stack_with([(1022, case.value + 1)])) fails :unknown_tag(_)
}

// The dead array at 24 has two items of 16 bytes, and a dead slot touches it from below.
fn dead_unions(first: Slot) -> Layout {
  options = [Case { value: 0, size: 0 }, Case { value: 1, size: 16, pointers: [8] }]
  tag = Tag { offset: 0, width: 1, cases: options }
  array = Slot { offset: 24, size: 16, count: 2, is_live: false, tag }
  Layout { size: 64, slots: [array, first, number(16, false), number(56, false)] }
}

test "a pointer to bytes that no case uses keeps their slot, and no more of it" {
  stack = stack_with([(0, 0x1020), (24, 0), (32, 0x1038), (40, 0)])
  expect_moved(dead_unions(pointer(0)), stack, [(0, 7), (24, 24), (40, 40)], [(0, 0x9020)])
}

test "an unknown tag is refused only if its slot is kept beyond doubt" {
  layout = dead_unions(cursor(0))
  items: List<(Int, u64)> = [(24, 7), (32, 0x1038), (40, 1), (48, 0x1038)]
  expect_moved(layout, stack_with(items + [(0, 0)]), [(0, 7)])
  expect frozen(layout, stack_with(items + [(0, 0x1019)])) fails :unknown_tag(UnknownTag {
    frame: 0,
    slot: 0,
    item: 0,
    value: 7,
  })

  // The first item has nothing in use, not even its tag, and the second goes by its own.
  expect_moved(
    layout,
    stack_with(items + [(0, 0x1018)]),
    [(0, 7), (16, 23), (40, 63)],
    [(0, 0x9018), (48, 0x9038)],
  )
}

test "a refusal for a tag gives the frame, and the slot as it was listed" {
  var freezer = Freezer.new()
  layout = freezer.add_layout(dead_unions(pointer(0)))
  frames = [Frame { layout, address: 0x1000 }, Frame { layout, address: 0x1040 }]
  stack = stack_with([(0, 0x1058), (64, 0), (88, 0), (104, 0xff)])
  expect freezer.freeze(stack, 0x1000, frames) fails :unknown_tag(UnknownTag {
    frame: 1,
    slot: 0,
    item: 1,
    value: 255,
  })
}

test "a layout with a misplaced pointer, or a value that its tag can't hold, is refused" {
  expect freezer_with(union_with(Case { ..cases[1], pointers: [0] })) fails :pointer_overlaps_tag(0)
  expect freezer_with(union_with(Case { ..cases[1], pointers: [9] })) fails :pointer_outside_case(0)
  expect freezer_with(union(cases + [Case { value: 256, size: 0 }])) fails :case_value_too_large(0)
}

test "a second freezer with the same cases thaws a block, in whatever order it lists them" {
  other = freezer_with(union(each(cases, [cases[2], cases[0], cases[1]])))
  expect thawed(other, frozen(union(), tagged(1)))
    == memory_with(tagged(1), [(0, 15), (1024, 1031)], [(8, 0x9400)])
}

test "a freezer with another tag or other cases refuses the block, and writes nothing" {
  other = each(
    union_with(Case { ..cases[1], pointers: [] }),
    union_with(Case { ..cases[1], pointers: [], cursors: [8] }),
    union_with(Case { ..cases[1], size: 17 }),
    union_with(Case { ..cases[1], value: 3 }),
    union(cases[..2]),
    union(offset: 1),
    union(width: 2),
  )

  expect thawed(freezer_with(other), frozen(union(), tagged(1))) fails :other_layouts
}
