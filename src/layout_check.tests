fn slot_at(offset: Size, size: Size, count: Size = 1, pointers: [Size] = []) -> Slot {
  Slot { offset, size, count, pointers, is_live: true }
}

fn check_slots(slots: [Slot]) { _ = check(Layout { size: 32, slots }) }

test "slots may touch, fill the frame and come in any order" {
  check_slots([])
  check_slots([slot_at(16, 16, pointers: [8, 0]), slot_at(0, 4, count: 4)])
}

test "a pointer in a packed record needn't be aligned" {
  check_slots([slot_at(1, 9, count: 3, pointers: [1])])
}

test "an alignment is a power of two" {
  layout = Layout { size: 48, slots: [], alignment: each(0, 3, 24) }
  expect check(layout) fails :alignment_not_power_of_two
}

test "a slot has at least one byte, and none outside its frame" {
  expect check_slots([slot_at(0, 0)]) fails :empty_slot(0)
  expect check_slots([slot_at(0, 8), slot_at(8, 8, count: 0)]) fails :empty_slot(1)
  expect check_slots([slot_at(25, 8)]) fails :slot_outside_frame(0)
  expect check_slots([slot_at(40, 1)]) fails :slot_outside_frame(0)
  expect check_slots([slot_at(1, 8, count: 4)]) fails :slot_outside_frame(0)
  expect check_slots([slot_at(0, 1 << 40, count: 1 << 40)]) fails :slot_outside_frame(0)
}

test "slots don't overlap" {
  expect check_slots([
    slot_at(15, 1),
    slot_at(24, 8),
    slot_at(0, 8, count: 2),
  ]) fails :slots_overlap(2, 0)

  expect check_slots([slot_at(8, 1), slot_at(8, 1)]) fails :slots_overlap(0, 1)
}

test "pointers stay inside their item, and don't overlap" {
  expect check_slots([slot_at(0, 8, count: 2, pointers: [1])]) fails :pointer_outside_item(0)
  expect check_slots([slot_at(0, 16, pointers: [7, 0])]) fails :pointers_overlap(0)
  expect check_slots([slot_at(0, 16, pointers: [8, 8])]) fails :pointers_overlap(0)
}

test "cursors obey the same rules as pointers" {
  slot = slot_at(0, 16, pointers: [0])
  check_slots([Slot { ..slot, cursors: [8] }])
  expect check_slots([Slot { ..slot, cursors: [7] }]) fails :pointers_overlap(0)
  expect check_slots([Slot { ..slot, cursors: [9] }]) fails :pointer_outside_item(0)
}

// An array that fills the frame from 24 on, and has its length at `offset`.
fn array_with(offset: Size, width: Size) -> Slot {
  Slot { ..slot_at(24, 1, count: 8), length: Length { offset, width } }
}

test "a length has 1, 2, 4 or 8 bytes, at any alignment" {
  check_slots([array_with(each(0, 1, 3), each(1, 2, 4, 8)), slot_at(0, 11)])
  expect check_slots([slot_at(0, 24), array_with(0, each(0, 3, 5, 16))]) fails :bad_width(1)
}

test "a length lies wholly in one other slot" {
  slots = [slot_at(8, 4), slot_at(2, 6), slot_at(20, 4)]
  check_slots(slots + [array_with(each(2, 4, 8, 20), 4)])

  // These are in padding, two slots, the array itself or no frame, wholly or in part.
  offset: Size = each(0, 5, 9, 14, 17, 21, 24, 30, 32, 1 << 56)
  expect check_slots(slots + [array_with(offset, 4)]) fails :length_misplaced(3)
}

test "a length is outside the pointers and cursors of every item" {
  records = slot_at(0, 12, count: 2, pointers: [2])
  holder = each(records, Slot { ..records, pointers: [], cursors: [2] })
  check_slots([holder, array_with(10, 4)])
  check_slots([holder, array_with(each(0, 22), 2)])
  expect check_slots([holder, array_with(each(1, 4, 9, 13, 21), 2)]) fails :length_misplaced(1)
}

test "arrays may share a length, but one with a length can't hold another" {
  other = Slot { ..array_with(0, 2), offset: 8 }
  check_slots([slot_at(0, 2), other, array_with(0, 2)])
  expect check_slots([slot_at(0, 2), other, array_with(8, 2)]) fails :length_misplaced(2)
}

// Checks a frame whose second slot has an item of 24 bytes, with this tag.
fn check_cases(cases: [Case], offset: Size = 8, width: Size = 2) {
  check_slots([slot_at(0, 8), Slot { ..slot_at(8, 24), tag: Tag { offset, width, cases } }])
}

const empty_case = Case { value: 0, size: 0 }

test "a tag has 1, 2, 4 or 8 bytes, inside its item" {
  width: Size = each(1, 2, 4, 8)
  check_cases([empty_case], each(0, 3, 24 - width), width)
  expect check_cases([empty_case], 25 - width, width) fails :tag_outside_item(1)
  expect check_cases([empty_case], 0, each(0, 3, 16)) fails :bad_width(1)
}

test "a tag has cases, each with a value of its own that the tag can hold" {
  expect check_cases([]) fails :no_cases(1)
  expect check_cases([
    empty_case,
    Case { value: 1, size: 0 },
    Case { value: 0, size: 8 },
  ]) fails :duplicate_case(1)

  check_cases([Case { value: u64.max_value(), size: 0 }], width: 8)
  width: Size = each(1, 2, 4)
  limit = u64(1) << (8 * width)
  check_cases([Case { value: limit - 1, size: 0 }], width: width)
  expect check_cases([Case { value: limit, size: 0 }], width: width) fails :case_value_too_large(1)
}

test "a case is no larger than its item" {
  check_cases([Case { value: 0, size: 24 }])
  expect check_cases([Case { value: 0, size: 25 }]) fails :case_larger_than_item(1)
}

test "a case's pointers and cursors stay in its bytes, off the tag and apart" {
  is_cursor = each(false, true)
  for (offset, error) in [
    (16, BadLayout.pointer_outside_case(1)),
    (9, :pointer_overlaps_tag(1)),
    (0, :pointers_overlap(1)),
  ] {
    case = if is_cursor {
      Case { value: 1, size: 23, pointers: [0], cursors: [offset] }
    } else {
      Case { value: 1, size: 23, pointers: [0, offset] }
    }

    expect check_cases([empty_case, case]) fails found and found == error
  }

  expect check_cases([Case { value: 0, size: 24, pointers: [1] }]) fails :pointer_overlaps_tag(1)
  check_cases([
    Case { value: 0, size: 18, pointers: [0], cursors: [10] },
    Case { value: 1, size: 24, pointers: [11] },
  ])
}

test "a slot with a tag has no pointers of its own, and holds no length" {
  tagged = Slot { ..slot_at(0, 24), tag: Tag { offset: 0, width: 1, cases: [empty_case] } }
  with_pointers = each(Slot { ..tagged, pointers: [8] }, Slot { ..tagged, cursors: [8] })
  expect check_slots([with_pointers]) fails :pointers_beside_cases(0)
  expect check_slots([tagged, array_with(each(0, 8), 1)]) fails :length_misplaced(1)
}

test "a slot has at most 16 flag bits, whether or not it has pointers" {
  slot = each(slot_at(8, 8, pointers: [0]), slot_at(8, 8))
  check_slots([Slot { ..slot, flag_bits: each(0, 1, 16) }])
  too_many = Slot { ..slot, flag_bits: each(17, 64, 256, 1 << 56) }
  expect check_slots([slot_at(16, 8), too_many]) fails :too_many_flag_bits(1)
}
