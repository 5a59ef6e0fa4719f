// How a caller describes a frame at one waiting point, and what makes such a description unusable.

pub const pointer_size = 8

// A frame at one waiting point. Its slots may be in any order, and bytes in no slot are padding.
pub data Layout { size: Size, slots: List<Slot>, alignment: Size = 8 }

// One object in a frame: a number, a pointer, a record or an array. It's kept or dropped whole.
pub data Slot {
  offset: Size,
  // The size of one item, which for anything but an array is the size of the slot.
  size: Size,
  // Whether the task may use the slot by name after it resumes. If not, the slot is kept only when
  // a pointer in a kept slot leads to it.
  is_live: Bool,
  // The number of items, if it's an array.
  count: Size = 1,
  // Where each item holds a pointer to a byte of some object.
  pointers: List<Size> = [],
  // Where each item holds a pointer that may also be just past its object, as the end of a range
  // is.
  cursors: List<Size> = [],
}

// A case's number is a slot's position in the layout's list.
pub type BadLayout =
  | alignment_not_power_of_two
  | empty_slot(Size)
  | slot_outside_frame(Size)
  | slots_overlap(Size, Size)
  | pointer_outside_item(Size)
  | pointers_overlap(Size)

BadLayout is Shown {
  fn text(self) -> Text {
    match self {
      :alignment_not_power_of_two => "the frame's alignment isn't a power of two"
      :empty_slot(slot) => "slot {slot} has no bytes"
      :slot_outside_frame(slot) => "slot {slot} runs past the end of the frame"
      :slots_overlap(first, second) => "slots {first} and {second} overlap"
      :pointer_outside_item(slot) => "a pointer in slot {slot} runs past the end of its item"
      :pointers_overlap(slot) => "two pointers in slot {slot} overlap"
    }
  }
}

pub fn Slot.end(self) -> Size { @offset + @size * @count }

// What a slot says of the byte that's `at` this distance from the start of its frame.
pub spec fn Slot.holds(self, at: Int) -> Bool { @offset <= at < end_of(self) }

pub spec fn Slot.has_pointer(self, at: Int, is_cursor: Bool) -> Bool {
  any item in 0..@count {
    any offset in (if is_cursor { @cursors } else { @pointers }) {
      at == @offset + item * @size + offset
    }
  }
}

// The byte is in the slot, and isn't part of a pointer.
pub spec fn Slot.has_plain_byte(self, at: Int) -> Bool {
  @holds(at) and every start in at - 7..=at {
    not @has_pointer(start, false) and not @has_pointer(start, true)
  }
}

// Each slot is inside the frame, each pointer is inside its item, and no two slots or pointers
// share a byte.
pub spec fn is_unambiguous(layout: Layout) -> Bool {
  (every slot in layout.slots { fits(slot, layout.size) }) and every i, a in layout.slots {
    every j, b in layout.slots { i == j or end_of(a) <= b.offset or end_of(b) <= a.offset }
  }
}

pub spec fn is_sound(layout: Layout) -> Bool {
  layout.alignment.is_power_of_two() and is_unambiguous(layout)
}

pub spec fn end_of(slot: Slot) -> Int { slot.offset + slot.size * slot.count }

pub spec fn fits(slot: Slot, frame_size: Int) -> Bool {
  slot.offset < end_of(slot) <= frame_size and words_fit(slot.pointers + slot.cursors, slot.size)
}

spec fn words_fit(offsets: [Size], item_size: Int) -> Bool {
  (every offset in offsets { offset + 8 <= item_size }) and every i, a in offsets {
    every j, b in offsets { i == j or a + 8 <= b or b + 8 <= a }
  }
}

// Fails unless each byte of the frame has at most one meaning.
pub fn check(layout: Layout) fails BadLayout {
  claim succeeds == is_sound(layout)

  if not layout.alignment.is_power_of_two() { fail :alignment_not_power_of_two }
  for index, slot in layout.slots {
    invariant every i in 0..index { fits(layout.slots[i], layout.size) }

    check_slot(slot, index, layout.size)
  }

  order = layout.slots.sorted_indexes((a, b) => a.offset < b.offset)
  for i in 1..order.size {
    invariant every b in 0..min(i, order.size) {
      every a in 0..b {
        end_of(layout.slots[order[a]]) <= layout.slots[order[b]].offset
      }
    }

    (lower, upper) = (order[i - 1], order[i])
    if layout.slots[lower].end() > layout.slots[upper].offset { fail :slots_overlap(lower, upper) }
  }
}

fn check_slot(slot: Slot, index: Size, frame_size: Size) fails BadLayout {
  claim succeeds == fits(slot, frame_size)

  if slot.size == 0 or slot.count == 0 { fail :empty_slot(index) }
  if i128(slot.size) * slot.count > frame_size - slot.offset { fail :slot_outside_frame(index) }

  var previous_end = 0
  offsets = (slot.pointers + slot.cursors).sorted()
  for done, offset in offsets {
    invariant previous_end == if done == 0 { 0 } else { offsets[done - 1] + 8 }
    invariant every b in 0..done {
      offsets[b] + 8 <= slot.size and every a in 0..b { offsets[a] + 8 <= offsets[b] }
    }

    if offset + pointer_size > slot.size { fail :pointer_outside_item(index) }
    if offset < previous_end { fail :pointers_overlap(index) }
    previous_end = offset + pointer_size
  }
}
