// The laws are only as good as the words in src/task.stet. This says what must never happen to one
// frame without them, in terms of just the layout that was passed in and the bytes. So its
// definitions have to stay its own, however much they look like those.
part of proved

pub fn move_one_frame(layout: Layout, frame: [u8], from: u64, edit memory: [u8], to: u64)
    fails BadLayout | FreezeError | ThawError {
  claim if succeeds { can_address(layout.slots, from, frame.size) }
  claim if succeeds { can_address(layout.slots, to, memory.size) }
  claim if succeeds { loses_no_number(layout.slots, frame, memory) }
  claim if succeeds { breaks_no_pointer(layout.slots, frame, from, memory, to) }
  claim writes_only_slots(layout.slots, old memory, memory)
  claim if succeeds { respects_lengths(layout.slots, frame, old memory, memory) }
  claim if succeeds {
    drops_dead_arrays(layout.slots, frame, from, old memory, memory)
  }

  claim if succeeds { respects_tags(layout.slots, frame, memory) }

  var freezer = Freezer.new()
  id = freezer.add_layout(layout)
  frames: List<Frame> = [Frame { layout: id, address: from }]
  spec task = freezer.task(frame, from, frames)
  spec before = memory
  moved = move(edit freezer, frame, from, frames, edit memory, to)
  spec after = freezer.task(memory, to, moved)
  proof stack_is_addressed(task, from, frame.size)
  proof stack_is_addressed(task, to, memory.size)
  proof one_frame_is_moved(task, after, before)
  proof lengths_are_respected(task, after, before)
  proof dead_arrays_are_dropped(task, after, before)
  proof tags_are_respected(task, after, before)
}

// No address in a stack, or just past it, has a bit that any slot would take for a flag.
spec fn can_address(slots: [Slot], start: u64, size: Int) -> Bool {
  every slot in slots {
    every address: u64 {
      if start <= address <= start + size { low_bits(address, slot) == address }
    }
  }
}

// No live slot of numbers is lost or adjusted, up to its length.
spec fn loses_no_number(slots: [Slot], frame: [u8], memory: [u8]) -> Bool {
  every slot in slots {
    if slot.is_live { keeps_numbers(slot, frame, memory) }
  }
}

// No pointer in a live slot's first item is left leading to the old frame, or to numbers that are
// gone, or has other flags. Nor are the numbers gone from a slot that a length joins to its target.
spec fn breaks_no_pointer(slots: [Slot], frame: [u8], from: Int, memory: [u8], to: Int) -> Bool {
  every slot in slots {
    every offset in slot.pointers {
      every target in slots {
        if slot.is_live
            and items_in_use(slot, frame) > 0
            and frame.le64(slot.offset + offset) is some(pointer)
            and is_inside(low_bits(pointer, slot) - from, target) {
          memory.le64(slot.offset + offset) is some(moved)
            and moved - to == pointer - from
            and low_bits(moved, slot) - to == low_bits(pointer, slot) - from
            and keeps_numbers(target, frame, memory)
            and every other in slots {
              if are_joined(slots, target, other) { keeps_numbers(other, frame, memory) }
            }
        }
      }
    }
  }
}

spec fn writes_only_slots(slots: [Slot], before: [u8], after: [u8]) -> Bool {
  every i, byte in after {
    before.get(i) == byte or any slot in slots { is_inside(i, slot) }
  }
}

// No live array is over its count or comes back with another length, and no array is written past
// its length.
spec fn respects_lengths(slots: [Slot], frame: [u8], before: [u8], after: [u8]) -> Bool {
  every slot in slots {
    if slot.length is some(length) {
      (if slot.is_live {
        number_at(after, length.offset, length.width)
          == number_at(frame, length.offset, length.width)
          <= slot.count
      })
        and every at in slot.offset + slot.size * items_in_use(slot, frame)
            ..slot.offset + slot.size * slot.count {
              after.get(at) == before.get(at)
            }
    }
  }
}

// If nothing in the frame could be taken for a pointer into it, no dead array is written, whatever
// else is live.
spec fn drops_dead_arrays(
  slots: [Slot],
  frame: [u8],
  from: Int,
  before: [u8],
  after: [u8],
) -> Bool {
  has_own_address(slots, frame, from) or every slot in slots {
    if slot.length is not none and not slot.is_live {
      every at in slot.offset..slot.offset + slot.size * slot.count {
        after.get(at) == before.get(at)
      }
    }
  }
}

spec fn has_own_address(slots: [Slot], frame: [u8], from: Int) -> Bool {
  any slot in slots {
    any at in 0..frame.size {
      frame.le64(at) is some(word) and from <= low_bits(word, slot) <= from + frame.size
    }
  }
}

// Each item in use of a live union has a case. If that has no pointers, none of its bytes is lost
// or adjusted, whatever the other cases have there.
spec fn respects_tags(slots: [Slot], frame: [u8], memory: [u8]) -> Bool {
  every slot in slots {
    every item in 0..items_in_use(slot, frame) {
      if slot.is_live and slot.tag is some(tag) {
        keeps_case(tag, slot.offset + item * slot.size, frame, memory)
      }
    }
  }
}

spec fn keeps_case(tag: Tag, start: Int, frame: [u8], memory: [u8]) -> Bool {
  any case in tag.cases {
    case.value == number_at(frame, start + tag.offset, tag.width)
      and (case.pointers.size + case.cursors.size > 0
        or every at in start..start + case.size { memory.get(at) == frame.get(at) })
  }
}

spec fn is_inside(at: Int, slot: Slot) -> Bool {
  slot.offset <= at < slot.offset + slot.size * slot.count
}

// One of them has the other's length in it, or a third slot has both their lengths.
spec fn are_joined(slots: [Slot], a: Slot, b: Slot) -> Bool {
  is_counted_in(a, b)
    or is_counted_in(b, a)
    or any third in slots { is_counted_in(a, third) and is_counted_in(b, third) }
}

spec fn is_counted_in(array: Slot, slot: Slot) -> Bool {
  array.length is some(length) and is_inside(length.offset, slot)
}

spec fn low_bits(word: u64, slot: Slot) -> Int {
  opaque
  word & (u64.max_value() >> min(slot.flag_bits, 16))
}

spec fn number_at(frame: [u8], at: Int, width: Size) -> Int {
  if 0 <= at <= frame.size - width { little_endian(frame[at..at + width]) } else { 0 }
}

spec fn items_in_use(slot: Slot, frame: [u8]) -> Int {
  length = slot.length else return slot.count
  value = number_at(frame, length.offset, length.width)
  if value <= slot.count { value } else { 0 }
}

spec fn keeps_numbers(slot: Slot, frame: [u8], memory: [u8]) -> Bool {
  slot.pointers.size + slot.cursors.size > 0
    or slot.tag is not none
    or every at in slot.offset..slot.offset + slot.size * items_in_use(slot, frame) {
      at < frame.size and at < memory.size and memory[at] == frame[at]
    }
}
