// How a caller describes a frame at one waiting point, and what makes such a description unusable.

pub const pointer_size = 8
pub const max_flag_bits = 16

// A slot's `flag_bits`, once its layout has been checked.
pub type FlagBits = u8 where it <= max_flag_bits

// A frame at one waiting point. Its slots may be in any order, and bytes in no slot are padding.
pub data Layout { size: Size, slots: List<Slot>, alignment: Size = 8 }

// One object in a frame: a number, a pointer, a record or an array. A freeze keeps it or drops it.
// All of a kept slot is saved, unless its `length` or its `tag` says that less is in use.
pub data Slot {
  offset: Size,
  // The size of one item, which for anything but an array is the size of the slot.
  size: Size,
  // Whether the task may use the slot by name after it resumes. If not, the slot is kept only when
  // it holds a kept array's length, or a pointer in a kept slot leads to it. A pointer to an array,
  // or to its length's slot, keeps that slot and every array whose length is in it.
  is_live: Bool,
  // The number of items, if it's an array.
  count: Size = 1,
  // Where each item holds a pointer to a byte of some object.
  pointers: List<Size> = [],
  // Where each item holds a pointer that may also be just past its object, as the end of a range
  // is.
  cursors: List<Size> = [],
  // Where the frame says how many items, from the first, are in use. Without one, they all are.
  length: Length? = none,
  // Where each item says which case it is. The slot then has no `pointers` or `cursors` of its own.
  tag: Tag? = none,
  // How many top bits of its pointers and cursors are flags, in every item and every case. A
  // pointer's address is its value with those bits cleared.
  flag_bits: Size = 0,
}

// An unsigned number of 1, 2, 4 or 8 bytes, lowest byte first, at this offset in the frame. It lies
// in one other slot, outside its pointers, and that slot is kept whenever the array is.
pub data Length { offset: Size, width: Size }

// A number like a length, but at this offset in each item. The tag and its case's bytes are in use.
pub data Tag { offset: Size, width: Size, cases: List<Case> }

// What an item holds when its tag has this value. Its offsets count from the start of the item.
pub data Case {
  value: u64,
  // How many bytes it uses, from the start of the item.
  size: Size,
  pointers: List<Size> = [],
  cursors: List<Size> = [],
}

// An error's number is a slot's position in the layout's list.
pub type BadLayout =
  | alignment_not_power_of_two
  | empty_slot(Size)
  | slot_outside_frame(Size)
  | slots_overlap(Size, Size)
  | pointer_outside_item(Size)
  | pointers_overlap(Size)
  | bad_width(Size)
  | length_misplaced(Size)
  | tag_outside_item(Size)
  | pointers_beside_cases(Size)
  | no_cases(Size)
  | duplicate_case(Size)
  | case_value_too_large(Size)
  | case_larger_than_item(Size)
  | pointer_outside_case(Size)
  | pointer_overlaps_tag(Size)
  | too_many_flag_bits(Size)

BadLayout is Shown {
  fn text(self) -> Text {
    match self {
      :alignment_not_power_of_two => "the frame's alignment isn't a power of two"
      :empty_slot(slot) => "slot {slot} has no bytes"
      :slot_outside_frame(slot) => "slot {slot} runs past the end of the frame"
      :slots_overlap(first, second) => "slots {first} and {second} overlap"
      :pointer_outside_item(slot) => "a pointer in slot {slot} runs past the end of its item"
      :pointers_overlap(slot) => "two pointers in slot {slot} overlap"
      :bad_width(slot) => "slot {slot} has a length or a tag that isn't 1, 2, 4 or 8 bytes wide"
      :length_misplaced(slot) =>
        "slot {slot}'s length isn't in the plain bytes of one slot that has no length or tag"
      :tag_outside_item(slot) => "slot {slot}'s tag runs past the end of its item"
      :pointers_beside_cases(slot) => "slot {slot} has a tag, and pointers that are in no case"
      :no_cases(slot) => "slot {slot}'s tag has no cases"
      :duplicate_case(slot) => "two cases of slot {slot} have the same value"
      :case_value_too_large(slot) => "a case of slot {slot} has a value that its tag can't hold"
      :case_larger_than_item(slot) => "a case of slot {slot} uses more bytes than its item has"
      :pointer_outside_case(slot) => "a pointer in slot {slot} runs past the bytes of its case"
      :pointer_overlaps_tag(slot) => "a pointer in slot {slot} overlaps its tag"
      :too_many_flag_bits(slot) => "slot {slot} has more than {max_flag_bits} flag bits"
    }
  }
}

pub fn Slot.end(self) -> Size { @offset + @size * @count }

// Whether all of the slot is in use, whatever the frame holds.
pub fn Slot.is_fixed(self) -> Bool { @length is none and @tag is none }

pub fn Slot.is_always_in_use(self) -> Bool { @is_live and @is_fixed() }

pub spec fn Slot.is_dead_array(self) -> Bool { @length is not none and not @is_live }

// What a slot says of the byte that's `at` this distance from the start of its frame, leaving aside
// any length or tag.
pub spec fn Slot.has_byte(self, at: Int) -> Bool { @offset <= at < end_of(self) }

// There are three ways to ask whether a pointer starts at a byte:
//   - `Slot.declares_pointer` goes by the layout alone, and counts every item but no tag's cases.
//     It's for plans of fixed slots, and for where a length may be.
//   - `Slot.item_has_pointer` is about one item, given its tag. It's for plans of items.
//   - `Task.has_pointer` reads the length and the tags in a task's stack, so it finds just the
//     pointers that are in use. Use that one in any claim about a freeze or a thaw.
// For a fixed slot, the first and the last agree, as `fixed_slot_is_whole` shows.
pub spec fn Slot.declares_pointer(self, at: Int, is_cursor: Bool) -> Bool {
  any item in 0..@count {
    any offset in (if is_cursor { @cursors } else { @pointers }) {
      at == @offset + item * @size + offset
    }
  }
}

// The byte is in the slot, and isn't part of a pointer.
pub spec fn Slot.has_plain_byte(self, at: Int) -> Bool {
  @has_byte(at) and every start in at - 7..=at {
    not @declares_pointer(start, is_cursor: false) and not @declares_pointer(start, is_cursor: true)
  }
}

pub spec fn Slot.item_start(self, item: Int) -> Int { @offset + item * @size }

// What a slot says of an item whose tag has this `value`, and of the byte that's `at` this distance
// from the item's start. With no tag, the value is 0.
pub spec fn Slot.has_case(self, value: Int) -> Bool {
  tag = @tag else return value == 0
  any case in tag.cases { case.value == value }
}

pub spec fn Slot.item_uses(self, value: Int, at: Int) -> Bool {
  tag = @tag else return 0 <= at < @size
  any case in tag.cases {
    case.value == value and (0 <= at < case.size or tag.offset <= at < tag.offset + tag.width)
  }
}

pub spec fn Slot.item_has_pointer(self, value: Int, at: Int, is_cursor: Bool) -> Bool {
  tag = @tag else return is_listed(at, if is_cursor { @cursors } else { @pointers })
  any case in tag.cases {
    case.value == value and is_listed(at, if is_cursor { case.cursors } else { case.pointers })
  }
}

pub spec fn is_listed(at: Int, offsets: [Size]) -> Bool {
  any offset in offsets { offset == at }
}

// Every address that a pointer with this many flag bits can hold is below this.
pub spec fn address_limit(flag_bits: Int) -> Int {
  opaque

  claim 1 << 48 <= result <= 1 << 64 and (flag_bits != 0 or result == 1 << 64)

  1 << (64 - flag_bits.clamp(0, 16))
}

// A pointer's value with its flag bits cleared.
pub spec fn address_in(word: u64, flag_bits: Int) -> Int {
  opaque

  claim 0 <= result <= word and result < address_limit(flag_bits)
  claim flag_bits != 0 or result == word

  word % address_limit(flag_bits)
}

// A pointer's value with all its other bits cleared.
pub spec fn flags_in(word: u64, flag_bits: Int) -> Int { word - address_in(word, flag_bits) }

// An address that fits below a pointer's flags leaves them alone.
pub proof fn flags_stay_apart(word: u64, flag_bits: Int, address: Int, now: u64) {
  require 0 <= address < address_limit(flag_bits) and now == flags_in(word, flag_bits) + address
  claim address_in(now, flag_bits) == address
}

// The position of the slot that holds this one's length, or if it has none, its own.
pub spec fn length_slot_of(layout: Layout, index: Int) -> Int {
  opaque
  slot = layout.slots.get(index) else return index
  length = slot.length else return index
  layout.slots.find_where(other => other.has_byte(length.offset)) else index
}

// Each slot is inside the frame, each pointer is inside its item, and no two slots or pointers
// share a byte.
pub spec fn is_unambiguous(layout: Layout) -> Bool {
  (every slot in layout.slots { fits(slot, layout.size) }) and every i, a in layout.slots {
    every j, b in layout.slots { i == j or end_of(a) <= b.offset or end_of(b) <= a.offset }
  }
}

pub spec fn is_sound(layout: Layout) -> Bool {
  layout.alignment.is_power_of_two() and is_unambiguous(layout) and has_sound_lengths(layout)
}

pub spec fn has_sound_lengths(layout: Layout) -> Bool {
  opaque
  every slot in layout.slots {
    if slot.length is some(length) { length.fits(layout) }
  }
}

pub spec fn Length.fits(self, layout: Layout) -> Bool {
  @width is 1 | 2 | 4 | 8 and any slot in layout.slots { slot.can_store_length(self) }
}

// The slot has no length or tag, so it isn't the length's own array.
pub spec fn Slot.can_store_length(self, length: Length) -> Bool {
  opaque

  claim if result and length.width > 0 {
    @has_byte(length.offset) and @has_byte(length.offset + length.width - 1)
  }

  @length is none
    and @tag is none
    and every at in length.offset..length.offset + length.width { @has_plain_byte(at) }
}

pub spec fn end_of(slot: Slot) -> Int { slot.offset + slot.size * slot.count }

pub spec fn fits(slot: Slot, frame_size: Int) -> Bool {
  slot.offset < end_of(slot) <= frame_size
    and slot.flag_bits <= 16
    and pointers_fit(slot.pointers + slot.cursors, slot.size)
    and if slot.tag is some(tag) {
      slot.pointers.is_empty() and slot.cursors.is_empty() and tag.fits(slot.size)
    }
}

pub spec fn Tag.fits(self, item_size: Int) -> Bool {
  opaque
  @width is 1 | 2 | 4 | 8
    and @offset + @width <= item_size
    and not @cases.is_empty()
    and (every case in @cases { case.fits(self, item_size) })
    and every i, a in @cases {
      every j, b in @cases { i == j or a.value != b.value }
    }
}

pub spec fn Case.fits(self, tag: Tag, item_size: Int) -> Bool {
  @value < 1 << (8 * tag.width)
    and @size <= item_size
    and pointers_fit(@pointers + @cursors, @size)
    and every offset in @pointers + @cursors {
      offset + 8 <= tag.offset or tag.offset + tag.width <= offset
    }
}

pub spec fn pointers_fit(offsets: [Size], item_size: Int) -> Bool {
  (every offset in offsets { offset + 8 <= item_size }) and every i, a in offsets {
    every j, b in offsets { i == j or a + 8 <= b or b + 8 <= a }
  }
}

// Fails unless each byte of the frame has at most one meaning.
pub fn check(layout: Layout) fails BadLayout {
  claim succeeds == is_sound(layout)

  if not layout.alignment.is_power_of_two() { fail :alignment_not_power_of_two }
  for index, slot in layout.slots {
    invariant every i in 0..index { fits(layout.slots[i], layout.size) }

    check_slot(slot, index, layout.size)
  }

  order = layout.slots.sorted_indexes((a, b) => a.offset < b.offset)
  for i in 1..order.size {
    invariant every b in 0..min(i, order.size) {
      every a in 0..b {
        end_of(layout.slots[order[a]]) <= layout.slots[order[b]].offset
      }
    }

    (lower, upper) = (order[i - 1], order[i])
    if layout.slots[lower].end() > layout.slots[upper].offset { fail :slots_overlap(lower, upper) }
  }

  // One slot may hold any number of lengths, so its pointers are sorted just once for them all.
  offsets = layout.slots.map(slot => slot.pointer_offsets())
  for index, slot in layout.slots {
    invariant every i in 0..index {
      if layout.slots[i].length is some(length) { length.fits(layout) }
    }

    if slot.length is some(length) { check_length(length, index, layout, order, offsets) }
  }
}

// The offsets of an item's pointers and cursors, from the lowest up.
fn Slot.pointer_offsets(self) -> List<Size> {
  claim are_pointer_offsets_of(result, self)

  (@pointers + @cursors).sorted()
}

spec fn are_pointer_offsets_of(offsets: [Size], slot: Slot) -> Bool {
  opaque
  (every offset in offsets { (slot.pointers + slot.cursors).has(offset) })
    and (every offset in slot.pointers + slot.cursors { offsets.has(offset) })
    and every j, offset in offsets {
      every i in 0..j { offsets[i] <= offset }
    }
}

// `order` has the positions of the layout's slots, from the lowest offset up, and `offsets` has
// each slot's `pointer_offsets`.
fn check_length(length: Length, index: Size, layout: Layout, order: [Int], offsets: [List<Size>])
    fails BadLayout {
  proved require offsets.size == layout.slots.size
    and every i, slot in layout.slots { are_pointer_offsets_of(offsets[i], slot) }
  proved require every slot in layout.slots { fits(slot, layout.size) }
  proved require every i in 0..layout.slots.size { order.has(i) }
  proved require (every i in order { 0 <= i < layout.slots.size }) and every b in 0..order.size {
    every a in 0..b {
      end_of(layout.slots[order[a]]) <= layout.slots[order[b]].offset
    }
  }

  claim succeeds == length.fits(layout)

  if length.width is not 1 | 2 | 4 | 8 { fail :bad_width(index) }

  below = order.partition_point(i => layout.slots[i].end() <= length.offset)
  holder = order.get(below) else fail :length_misplaced(index)
  if not layout.slots[holder].accepts_length(length, offsets[holder]) {
    fail :length_misplaced(index)
  }
}

fn Slot.accepts_length(self, length: Length, offsets: [Size]) -> Bool {
  proved require fits(self, end_of(self)) and are_pointer_offsets_of(offsets, self)
  claim result == @can_store_length(length)

  @is_fixed()
    and every at in length.offset..length.offset + length.width { @is_plain_at(at, offsets) }
}

fn Slot.is_plain_at(self, at: Int, offsets: [Size]) -> Bool {
  proved require fits(self, end_of(self)) and are_pointer_offsets_of(offsets, self)
  claim result == @has_plain_byte(at)

  if not @offset <= at < @end() { return false }
  in_item = (at - @offset) % @size
  proof pointers_repeat(self, at, in_item)
  below = offsets.partition_point(offset => offset + pointer_size <= in_item)
  below == offsets.size or in_item < offsets[below]
}

// A byte is in one of the slot's pointers just if its place in its item is.
proof fn pointers_repeat(slot: Slot, at: Int, in_item: Int) {
  spec offsets = slot.pointers + slot.cursors

  require fits(slot, end_of(slot))
    and slot.has_byte(at)
    and in_item == (at - slot.offset) % slot.size

  claim slot.has_plain_byte(at) == every offset in offsets { not offset <= in_item < offset + 8 }

  item = (at - slot.offset) / slot.size
  item_has_pointers(slot, item)
}

proof fn item_has_pointers(slot: Slot, item: Int) {
  require 0 <= item < slot.count
  claim every offset in slot.pointers {
    slot.declares_pointer(slot.item_start(item) + offset, is_cursor: false)
  }

  claim every offset in slot.cursors {
    slot.declares_pointer(slot.item_start(item) + offset, is_cursor: true)
  }
}

fn check_slot(slot: Slot, index: Size, frame_size: Size) fails BadLayout {
  claim succeeds == fits(slot, frame_size)

  if slot.size == 0 or slot.count == 0 { fail :empty_slot(index) }
  if i128(slot.size) * slot.count > frame_size - slot.offset { fail :slot_outside_frame(index) }
  if slot.flag_bits > max_flag_bits { fail :too_many_flag_bits(index) }

  offsets = slot.pointers + slot.cursors
  if slot.tag is some(tag) {
    if not offsets.is_empty() { fail :pointers_beside_cases(index) }
    check_tag(tag, index, slot.size)
  }

  check_pointers(offsets, index, slot.size, if_outside: :pointer_outside_item(index))
}

fn check_tag(tag: Tag, index: Size, item_size: Size) fails BadLayout {
  claim succeeds == tag.fits(item_size)

  if tag.width is not 1 | 2 | 4 | 8 { fail :bad_width(index) }
  if tag.offset + tag.width > item_size { fail :tag_outside_item(index) }
  if tag.cases.is_empty() { fail :no_cases(index) }

  var values = Set<u64>()
  for done, case in tag.cases {
    invariant every value: u64 {
      values.has(value) == any i in 0..done { tag.cases[i].value == value }
    }

    invariant every b in 0..done {
      tag.cases[b].fits(tag, item_size)
        and every a in 0..b { tag.cases[a].value != tag.cases[b].value }
    }

    if values.has(case.value) { fail :duplicate_case(index) }
    values.add(case.value)
    check_case(case, tag, index, item_size)
  }
}

fn check_case(case: Case, tag: Tag, index: Size, item_size: Size) fails BadLayout {
  proved require tag.width is 1 | 2 | 4 | 8
  claim succeeds == case.fits(tag, item_size)

  if case.value > u64.max_value() >> (64 - 8 * tag.width) { fail :case_value_too_large(index) }
  if case.size > item_size { fail :case_larger_than_item(index) }

  offsets = case.pointers + case.cursors
  check_pointers(offsets, index, case.size, if_outside: :pointer_outside_case(index))
  if offsets.any(offset => tag.offset - pointer_size < offset < tag.offset + tag.width) {
    fail :pointer_overlaps_tag(index)
  }
}

// Fails unless the pointers at these offsets are apart, and within `size` bytes.
fn check_pointers(offsets: [Size], index: Size, size: Size, if_outside: BadLayout) fails BadLayout {
  claim succeeds == pointers_fit(offsets, size)

  var previous_end = 0
  sorted = offsets.sorted()
  for done, offset in sorted {
    invariant previous_end == if done == 0 { 0 } else { sorted[done - 1] + 8 }
    invariant every b in 0..done {
      sorted[b] + 8 <= size and every a in 0..b { sorted[a] + 8 <= sorted[b] }
    }

    if offset + pointer_size > size { fail if_outside }
    if offset < previous_end { fail :pointers_overlap(index) }
    previous_end = offset + pointer_size
  }
}
