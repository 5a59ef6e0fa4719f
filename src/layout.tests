fn slot_at(offset: Size, size: Size, count: Size = 1, pointers: [Size] = []) -> Slot {
  Slot { offset, size, count, pointers, is_live: true }
}

fn check_slots(slots: [Slot]) { check(Layout { size: 32, slots }) }

test "slots may touch, fill the frame and come in any order" {
  check_slots([])
  check_slots([slot_at(16, 16, pointers: [8, 0]), slot_at(0, 4, count: 4)])
}

test "a pointer in a packed record needn't be aligned" {
  check_slots([slot_at(1, 9, count: 3, pointers: [1])])
}

test "an alignment is a power of two" {
  layout = Layout { size: 48, slots: [], alignment: each(0, 3, 24) }
  expect check(layout) fails :alignment_not_power_of_two
}

test "a slot has at least one byte, and none outside its frame" {
  expect check_slots([slot_at(0, 0)]) fails :empty_slot(0)
  expect check_slots([slot_at(0, 8), slot_at(8, 8, count: 0)]) fails :empty_slot(1)
  expect check_slots([slot_at(25, 8)]) fails :slot_outside_frame(0)
  expect check_slots([slot_at(40, 1)]) fails :slot_outside_frame(0)
  expect check_slots([slot_at(1, 8, count: 4)]) fails :slot_outside_frame(0)
  expect check_slots([slot_at(0, 1 << 40, count: 1 << 40)]) fails :slot_outside_frame(0)
}

test "slots don't overlap" {
  expect check_slots([
    slot_at(15, 1),
    slot_at(24, 8),
    slot_at(0, 8, count: 2),
  ]) fails :slots_overlap(2, 0)

  expect check_slots([slot_at(8, 1), slot_at(8, 1)]) fails :slots_overlap(0, 1)
}

test "pointers stay inside their item, and don't overlap" {
  expect check_slots([slot_at(0, 8, count: 2, pointers: [1])]) fails :pointer_outside_item(0)
  expect check_slots([slot_at(0, 16, pointers: [7, 0])]) fails :pointers_overlap(0)
  expect check_slots([slot_at(0, 16, pointers: [8, 8])]) fails :pointers_overlap(0)
}

test "cursors obey the same rules as pointers" {
  slot = slot_at(0, 16, pointers: [0])
  check_slots([Slot { ..slot, cursors: [8] }])
  expect check_slots([Slot { ..slot, cursors: [7] }]) fails :pointers_overlap(0)
  expect check_slots([Slot { ..slot, cursors: [9] }]) fails :pointer_outside_item(0)
}

// An array that fills the frame from 24 on, and has its length at `offset`.
fn array_with(offset: Size, width: Size) -> Slot {
  Slot { ..slot_at(24, 1, count: 8), length: Length { offset, width } }
}

test "a length has 1, 2, 4 or 8 bytes, at any alignment" {
  check_slots([array_with(each(0, 1, 3), each(1, 2, 4, 8)), slot_at(0, 11)])
  expect check_slots([slot_at(0, 24), array_with(0, each(0, 3, 5, 16))]) fails :bad_width(1)
}

test "a length lies wholly in one other slot" {
  slots = [slot_at(8, 4), slot_at(2, 6), slot_at(20, 4)]
  check_slots(slots + [array_with(each(2, 4, 8, 20), 4)])

  // These are in padding, two slots, the array itself or no frame, wholly or in part.
  offset: Size = each(0, 5, 9, 14, 17, 21, 24, 30, 32, 1 << 56)
  expect check_slots(slots + [array_with(offset, 4)]) fails :length_misplaced(3)
}

test "a length is outside the pointers and cursors of every item" {
  records = slot_at(0, 12, count: 2, pointers: [2])
  holder = each(records, Slot { ..records, pointers: [], cursors: [2] })
  check_slots([holder, array_with(10, 4)])
  check_slots([holder, array_with(each(0, 22), 2)])
  expect check_slots([holder, array_with(each(1, 4, 9, 13, 21), 2)]) fails :length_misplaced(1)
}

test "arrays may share a length, but one with a length can't hold another" {
  other = Slot { ..array_with(0, 2), offset: 8 }
  check_slots([slot_at(0, 2), other, array_with(0, 2)])
  expect check_slots([slot_at(0, 2), other, array_with(8, 2)]) fails :length_misplaced(2)
}
