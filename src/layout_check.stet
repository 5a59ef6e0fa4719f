// Refuses a layout that gives a byte more than one meaning, and says why.
import ./layout {
  BadLayout, Case, Layout, Length, Slot, Tag, end_of, fits, has_sound_lengths, is_in_order,
  is_sound, is_unambiguous, max_flag_bits, pointer_size, pointers_fit,
}

// A layout whose slots each fit and are apart, with those slots in order of offset.
pub type SortedLayout {
  pub readonly layout: Layout,
  // Each slot's position in the caller's list, which is what errors give.
  pub readonly listed_at: List<Int>,
  // One slot may hold any number of lengths, so its pointers are sorted just once for them all.
  pointer_offsets: List<List<Size>>,
}
  claim is_in_order(@layout)
  claim @pointer_offsets.size == @layout.slots.size
    and every i, slot in @layout.slots { are_pointer_offsets_of(@pointer_offsets[i], slot) }

// The layouts differ only in the order that they list their slots in.
pub spec fn is_reordering(a: Layout, b: Layout) -> Bool {
  a.size == b.size and a.alignment == b.alignment and is_permutation(a.slots, b.slots)
}

// Fails unless each byte of the frame has at most one meaning.
pub fn check(layout: Layout) -> SortedLayout fails BadLayout {
  claim succeeds == is_sound(layout)
  claim if succeeds {
    is_reordering(result.layout, layout) and has_sound_lengths(result.layout)
  }

  if not layout.alignment.is_power_of_two() { fail :alignment_not_power_of_two }
  for index, slot in layout.slots {
    invariant every i in 0..index { fits(layout.slots[i], layout.size) }

    check_slot(slot, index, layout.size)
  }

  sorted = SortedLayout.new(layout)
  for index, slot in layout.slots {
    invariant every i in 0..index {
      if layout.slots[i].length is some(length) { length.fits(sorted.layout) }
    }

    if slot.length is some(length) { sorted.check_length(length, index) }
  }

  sorted
}

// Fails if two slots overlap.
fn SortedLayout.new(layout: Layout) -> SortedLayout fails BadLayout {
  proved require every slot in layout.slots { fits(slot, layout.size) }
  claim succeeds == is_unambiguous(layout)
  claim if succeeds { is_reordering(result.layout, layout) }

  order = layout.slots.sorted_indexes((a, b) => a.offset < b.offset)
  for i in 1..order.size {
    invariant every b in 0..min(i, order.size) {
      every a in 0..b {
        end_of(layout.slots[order[a]]) <= layout.slots[order[b]].offset
      }
    }

    (lower, upper) = (order[i - 1], order[i])
    if layout.slots[lower].end() > layout.slots[upper].offset { fail :slots_overlap(lower, upper) }
  }

  slots = order.map(i => layout.slots[i])
  SortedLayout {
    pointer_offsets: slots.map(slot => pointer_offsets(slot)),
    layout: Layout { ..layout, slots },
    listed_at: order,
  }
}

// Returns the position of the only slot that a length can be in, which is the first that ends after
// its offset. If there's none, that's the number of slots.
pub fn SortedLayout.slot_for(self, length: Length) -> Size {
  claim every i, slot in @layout.slots {
    if slot.has_byte(length.offset) { result == i }
  }

  @layout.slots.partition_point(slot => slot.end() <= length.offset)
}

// `index` is the position of the length's array in the caller's list.
fn SortedLayout.check_length(self, length: Length, index: Size) fails BadLayout {
  claim succeeds == length.fits(@layout)

  if length.width is not 1 | 2 | 4 | 8 { fail :bad_width(index) }

  holder = @slot_for(length)
  slot = @layout.slots.get(holder) else fail :length_misplaced(index)
  if not accepts_length(slot, length, @pointer_offsets[holder]) { fail :length_misplaced(index) }
}

// The offsets of an item's pointers and cursors, from the lowest up.
fn pointer_offsets(slot: Slot) -> List<Size> {
  claim are_pointer_offsets_of(result, slot)

  (slot.pointers + slot.cursors).sorted()
}

spec fn are_pointer_offsets_of(offsets: [Size], slot: Slot) -> Bool {
  opaque
  (every offset in offsets { (slot.pointers + slot.cursors).has(offset) })
    and (every offset in slot.pointers + slot.cursors { offsets.has(offset) })
    and every j, offset in offsets {
      every i in 0..j { offsets[i] <= offset }
    }
}

fn accepts_length(slot: Slot, length: Length, offsets: [Size]) -> Bool {
  proved require fits(slot, end_of(slot)) and are_pointer_offsets_of(offsets, slot)
  claim result == slot.can_store_length(length)

  slot.is_fixed()
    and every at in length.offset..length.offset + length.width { is_plain_at(slot, at, offsets) }
}

fn is_plain_at(slot: Slot, at: Int, offsets: [Size]) -> Bool {
  proved require fits(slot, end_of(slot)) and are_pointer_offsets_of(offsets, slot)
  claim result == slot.has_plain_byte(at)

  if not slot.offset <= at < slot.end() { return false }
  in_item = (at - slot.offset) % slot.size
  proof pointers_repeat(slot, at, in_item)
  below = offsets.partition_point(offset => offset + pointer_size <= in_item)
  below == offsets.size or in_item < offsets[below]
}

// A byte is in one of the slot's pointers just if its place in its item is.
proof fn pointers_repeat(slot: Slot, at: Int, in_item: Int) {
  spec offsets = slot.pointers + slot.cursors

  require fits(slot, end_of(slot))
    and slot.has_byte(at)
    and in_item == (at - slot.offset) % slot.size

  claim slot.has_plain_byte(at) == every offset in offsets { not offset <= in_item < offset + 8 }

  item = (at - slot.offset) / slot.size
  item_has_pointers(slot, item)
}

proof fn item_has_pointers(slot: Slot, item: Int) {
  require 0 <= item < slot.count
  claim every offset in slot.pointers {
    slot.declares_pointer(slot.item_start(item) + offset, is_cursor: false)
  }

  claim every offset in slot.cursors {
    slot.declares_pointer(slot.item_start(item) + offset, is_cursor: true)
  }
}

fn check_slot(slot: Slot, index: Size, frame_size: Size) fails BadLayout {
  claim succeeds == fits(slot, frame_size)

  if slot.size == 0 or slot.count == 0 { fail :empty_slot(index) }
  if i128(slot.size) * slot.count > frame_size - slot.offset { fail :slot_outside_frame(index) }
  if slot.flag_bits > max_flag_bits { fail :too_many_flag_bits(index) }

  offsets = slot.pointers + slot.cursors
  if slot.tag is some(tag) {
    if not offsets.is_empty() { fail :pointers_beside_cases(index) }
    check_tag(tag, index, slot.size)
  }

  check_pointers(offsets, index, slot.size, if_outside: :pointer_outside_item(index))
}

fn check_tag(tag: Tag, index: Size, item_size: Size) fails BadLayout {
  claim succeeds == tag.fits(item_size)

  if tag.width is not 1 | 2 | 4 | 8 { fail :bad_width(index) }
  if tag.offset + tag.width > item_size { fail :tag_outside_item(index) }
  if tag.cases.is_empty() { fail :no_cases(index) }

  var values = Set<u64>()
  for done, case in tag.cases {
    invariant every value: u64 {
      values.has(value) == any i in 0..done { tag.cases[i].value == value }
    }

    invariant every b in 0..done {
      tag.cases[b].fits(tag, item_size)
        and every a in 0..b { tag.cases[a].value != tag.cases[b].value }
    }

    if values.has(case.value) { fail :duplicate_case(index) }
    values.add(case.value)
    check_case(case, tag, index, item_size)
  }
}

fn check_case(case: Case, tag: Tag, index: Size, item_size: Size) fails BadLayout {
  proved require tag.width is 1 | 2 | 4 | 8
  claim succeeds == case.fits(tag, item_size)

  if case.value > u64.max_value() >> (64 - 8 * tag.width) { fail :case_value_too_large(index) }
  if case.size > item_size { fail :case_larger_than_item(index) }

  offsets = case.pointers + case.cursors
  check_pointers(offsets, index, case.size, if_outside: :pointer_outside_case(index))
  if offsets.any(offset => tag.offset - pointer_size < offset < tag.offset + tag.width) {
    fail :pointer_overlaps_tag(index)
  }
}

// Fails unless the pointers at these offsets are apart, and within `size` bytes.
fn check_pointers(offsets: [Size], index: Size, size: Size, if_outside: BadLayout) fails BadLayout {
  claim succeeds == pointers_fit(offsets, size)

  var previous_end = 0
  sorted = offsets.sorted()
  for done, offset in sorted {
    invariant previous_end == if done == 0 { 0 } else { sorted[done - 1] + 8 }
    invariant every b in 0..done {
      sorted[b] + 8 <= size and every a in 0..b { sorted[a] + 8 <= sorted[b] }
    }

    if offset + pointer_size > size { fail if_outside }
    if offset < previous_end { fail :pointers_overlap(index) }
    previous_end = offset + pointer_size
  }
}
