// The words that claims use about a layout. They share no code with its checker, and are never run.
part of layout

pub spec fn Slot.is_dead_array(self) -> Bool { @length is not none and not @is_live }

// What a slot says of the byte that's `at` this distance from the start of its frame, leaving aside
// any length or tag.
pub spec fn Slot.has_byte(self, at: Int) -> Bool { @offset <= at < end_of(self) }

// There are three ways to ask whether a pointer starts at a byte:
//   - `Slot.declares_pointer` goes by the layout alone, and counts every item but no tag's cases.
//     It's for plans of fixed slots, and for where a length may be.
//   - `Slot.item_has_pointer` is about one item, given its tag. It's for plans of items.
//   - `Task.has_pointer` reads the length and the tags in a task's stack, so it finds just the
//     pointers that are in use. Use that one in any claim about a freeze or a thaw.
// For a fixed slot, the first and the last agree, as `fixed_slot_is_whole` shows.
pub spec fn Slot.declares_pointer(self, at: Int, is_cursor: Bool) -> Bool {
  any item in 0..@count {
    any offset in (if is_cursor { @cursors } else { @pointers }) {
      at == @offset + item * @size + offset
    }
  }
}

// The byte is in the slot, and isn't part of a pointer.
pub spec fn Slot.has_plain_byte(self, at: Int) -> Bool {
  @has_byte(at) and every start in at - 7..=at {
    not @declares_pointer(start, is_cursor: false) and not @declares_pointer(start, is_cursor: true)
  }
}

pub spec fn Slot.item_start(self, item: Int) -> Int { @offset + item * @size }

// What a slot says of an item whose tag has this `value`, and of the byte that's `at` this distance
// from the item's start. With no tag, the value is 0.
pub spec fn Slot.has_case(self, value: Int) -> Bool {
  tag = @tag else return value == 0
  any case in tag.cases { case.value == value }
}

pub spec fn Slot.item_uses(self, value: Int, at: Int) -> Bool {
  tag = @tag else return 0 <= at < @size
  any case in tag.cases {
    case.value == value and (0 <= at < case.size or tag.offset <= at < tag.offset + tag.width)
  }
}

pub spec fn Slot.item_has_pointer(self, value: Int, at: Int, is_cursor: Bool) -> Bool {
  tag = @tag else return is_listed(at, if is_cursor { @cursors } else { @pointers })
  any case in tag.cases {
    case.value == value and is_listed(at, if is_cursor { case.cursors } else { case.pointers })
  }
}

pub spec fn is_listed(at: Int, offsets: [Size]) -> Bool {
  any offset in offsets { offset == at }
}

// Every address that a pointer with this many flag bits can hold is below this.
pub spec fn address_limit(flag_bits: Int) -> Int {
  opaque

  claim 1 << 48 <= result <= 1 << 64 and (flag_bits != 0 or result == 1 << 64)

  1 << (64 - flag_bits.clamp(0, 16))
}

// A pointer's value with its flag bits cleared.
pub spec fn address_in(word: u64, flag_bits: Int) -> Int {
  opaque

  claim 0 <= result <= word and result < address_limit(flag_bits)
  claim flag_bits != 0 or result == word

  word % address_limit(flag_bits)
}

// A pointer's value with all its other bits cleared.
pub spec fn flags_in(word: u64, flag_bits: Int) -> Int { word - address_in(word, flag_bits) }

// An address that fits below a pointer's flags leaves them alone.
pub proof fn flags_stay_apart(word: u64, flag_bits: Int, address: Int, now: u64) {
  require 0 <= address < address_limit(flag_bits) and now == flags_in(word, flag_bits) + address
  claim address_in(now, flag_bits) == address
}

// The position of the slot that holds this one's length, or if it has none, its own.
pub spec fn length_slot_of(layout: Layout, index: Int) -> Int {
  opaque
  slot = layout.slots.get(index) else return index
  length = slot.length else return index
  layout.slots.find_where(other => other.has_byte(length.offset)) else index
}

// Each slot is inside the frame, each pointer is inside its item, and no two slots or pointers
// share a byte.
pub spec fn is_unambiguous(layout: Layout) -> Bool {
  (every slot in layout.slots { fits(slot, layout.size) }) and every i, a in layout.slots {
    every j, b in layout.slots { i == j or end_of(a) <= b.offset or end_of(b) <= a.offset }
  }
}

pub spec fn is_sound(layout: Layout) -> Bool {
  layout.alignment.is_power_of_two() and is_unambiguous(layout) and has_sound_lengths(layout)
}

pub spec fn is_in_order(layout: Layout) -> Bool {
  every j, slot in layout.slots {
    fits(slot, layout.size) and every i in 0..j { end_of(layout.slots[i]) <= slot.offset }
  }
}

// Each slot has a byte of its own.
pub proof fn slots_are_few(layout: Layout, count: Int) {
  require is_in_order(layout) and 0 <= count <= layout.slots.size
  decreases count
  claim count <= layout.size and (count == 0 or count <= end_of(layout.slots[count - 1]))

  if count > 0 { slots_are_few(layout, count - 1) }
}

pub spec fn has_sound_lengths(layout: Layout) -> Bool {
  opaque
  every slot in layout.slots {
    if slot.length is some(length) { length.fits(layout) }
  }
}

pub spec fn Length.fits(self, layout: Layout) -> Bool {
  @width is 1 | 2 | 4 | 8 and any slot in layout.slots { slot.can_store_length(self) }
}

// The slot has no length or tag, so it isn't the length's own array.
pub spec fn Slot.can_store_length(self, length: Length) -> Bool {
  opaque

  claim if result and length.width > 0 {
    @has_byte(length.offset) and @has_byte(length.offset + length.width - 1)
  }

  @length is none
    and @tag is none
    and every at in length.offset..length.offset + length.width { @has_plain_byte(at) }
}

pub spec fn end_of(slot: Slot) -> Int { slot.offset + slot.size * slot.count }

pub spec fn fits(slot: Slot, frame_size: Int) -> Bool {
  slot.offset < end_of(slot) <= frame_size
    and slot.flag_bits <= 16
    and pointers_fit(slot.pointers + slot.cursors, slot.size)
    and if slot.tag is some(tag) {
      slot.pointers.is_empty() and slot.cursors.is_empty() and tag.fits(slot.size)
    }
}

pub spec fn Tag.fits(self, item_size: Int) -> Bool {
  opaque
  @width is 1 | 2 | 4 | 8
    and @offset + @width <= item_size
    and not @cases.is_empty()
    and (every case in @cases { case.fits(self, item_size) })
    and every i, a in @cases {
      every j, b in @cases { i == j or a.value != b.value }
    }
}

pub spec fn Case.fits(self, tag: Tag, item_size: Int) -> Bool {
  @value < 1 << (8 * tag.width)
    and @size <= item_size
    and pointers_fit(@pointers + @cursors, @size)
    and every offset in @pointers + @cursors {
      offset + 8 <= tag.offset or tag.offset + tag.width <= offset
    }
}

pub spec fn pointers_fit(offsets: [Size], item_size: Int) -> Bool {
  (every offset in offsets { offset + 8 <= item_size }) and every i, a in offsets {
    every j, b in offsets { i == j or a + 8 <= b or b + 8 <= a }
  }
}
