// Laws about more than one call. This file is only here for its proofs.
import ./src/layout { address_in, end_of, has_sound_lengths, is_in_order }
import ./src/task {
  matches_are_accepted_alike, twins_match, twins_come_back_alike, item_decides, length_is_kept,
  only_pointers_keep_dead_arrays, live_is_needed, targets_are_needed, untagged_items_are_whole,
  use_stays_inside,
}
import ./stackfreeze {
  BadLayout, Block, Frame, FreezeError, Freezer, Layout, Object, Pointer, Slot, Tag, Task,
  ThawError,
}

// Freezes a task and thaws it into `memory`, by the calls that a user makes.
pub fn move(
  edit freezer: Freezer,
  stack: [u8],
  address: u64,
  frames: [Frame],
  edit memory: [u8],
  new_address: u64,
) -> List<Frame> fails FreezeError | ThawError {
  spec task = (old freezer).task(stack, address, frames)

  claim succeeds
    == (task.can_be_frozen()
      and task.fits_in(memory.size, new_address)
      and task.can_point_at(new_address + memory.size))
  claim if succeeds {
    freezer.task(memory, new_address, result).is_move_of(task, old memory)
  }

  claim if fails { memory == old memory }
  claim identical(freezer.layouts(), (old freezer).layouts())

  freezer.thaw(freezer.freeze(stack, address, frames), edit memory, new_address)
}

// Moves each of two tasks into its own copy of `memory`, and returns whether they fared alike.
pub fn move_both(
  edit freezer: Freezer,
  first: [u8],
  second: [u8],
  address: u64,
  frames: [Frame],
  memory: [u8],
  to: u64,
) -> Bool {
  spec a = (old freezer).task(first, address, frames)
  spec b = (old freezer).task(second, address, frames)

  // Bytes that aren't in use have no effect on whether a task is moved, or on how it comes back.
  claim if a.is_twin_of(b) { result }

  var new_a = copy memory, new_b = copy memory
  frames_a = some(move(edit freezer, first, address, frames, edit new_a, to)) catch _ { none }
  frames_b = some(move(edit freezer, second, address, frames, edit new_b, to)) catch _ { none }
  proof if a.is_twin_of(b) {
    twins_match(a, b)
    matches_are_accepted_alike(a, b)
    if frames_a is some(moved_a) and frames_b is some(moved_b) {
      twins_come_back_alike(
        a,
        b,
        freezer.task(new_a, to, moved_a),
        freezer.task(new_b, to, moved_b),
        memory,
      )
    }
  }

  frames_a == frames_b and new_a == new_b
}

// Freezes each of two tasks, and returns the blocks of those that were accepted.
pub fn freeze_both(
  edit freezer: Freezer,
  first: [u8],
  second: [u8],
  address: u64,
  frames: [Frame],
) -> (Block?, Block?) {
  spec a = (old freezer).task(first, address, frames)
  spec b = (old freezer).task(second, address, frames)

  // What the flags hold makes no difference to whether a freeze is accepted, or to what's kept.
  claim if a.matches_but_for_flags(b) { (result.0 is none) == (result.1 is none) }
  claim if a.matches_but_for_flags(b) and result.0 is some(block_a) and result.1 is some(block_b) {
    every object: Object { block_a.keeps(object) == block_b.keeps(object) }
  }

  block_a = some(freezer.freeze(first, address, frames)) catch _ { none }
  block_b = some(freezer.freeze(second, address, frames)) catch _ { none }
  proof if a.matches_but_for_flags(b) { matches_are_accepted_alike(a, b) }
  (block_a, block_b)
}

// The claims above are only as good as the words in task.stet. These say what must never happen to
// one frame without them, in terms of just the layout that was passed in and the bytes.
pub fn move_one_frame(layout: Layout, frame: [u8], from: u64, edit memory: [u8], to: u64)
    fails BadLayout | FreezeError | ThawError {
  claim if succeeds { can_address(layout.slots, from, frame.size) }
  claim if succeeds { can_address(layout.slots, to, memory.size) }
  claim if succeeds { loses_no_number(layout.slots, frame, memory) }
  claim if succeeds { breaks_no_pointer(layout.slots, frame, from, memory, to) }
  claim writes_only_slots(layout.slots, old memory, memory)
  claim if succeeds { respects_lengths(layout.slots, frame, old memory, memory) }
  claim if succeeds {
    drops_dead_arrays(layout.slots, frame, from, old memory, memory)
  }

  claim if succeeds { respects_tags(layout.slots, frame, memory) }

  var freezer = Freezer.new()
  id = freezer.add_layout(layout)
  frames: List<Frame> = [Frame { layout: id, address: from }]
  spec task = freezer.task(frame, from, frames)
  spec before = memory
  moved = move(edit freezer, frame, from, frames, edit memory, to)
  spec after = freezer.task(memory, to, moved)
  proof stack_is_addressed(task, from, frame.size)
  proof stack_is_addressed(task, to, memory.size)
  proof one_frame_is_moved(task, after, before)
  proof lengths_are_respected(task, after, before)
  proof dead_arrays_are_dropped(task, after, before)
  proof tags_are_respected(task, after, before)
}

// No address in a stack, or just past it, has a bit that any slot would take for a flag.
spec fn can_address(slots: [Slot], start: u64, size: Int) -> Bool {
  every slot in slots {
    every address: u64 {
      if start <= address <= start + size { low_bits(address, slot) == address }
    }
  }
}

// No live slot of numbers is lost or adjusted, up to its length.
spec fn loses_no_number(slots: [Slot], frame: [u8], memory: [u8]) -> Bool {
  every slot in slots {
    if slot.is_live { keeps_numbers(slot, frame, memory) }
  }
}

// No pointer in a live slot's first item is left leading to the old frame, or to numbers that are
// gone, or has other flags. Nor are the numbers gone from a slot that a length joins to its target.
spec fn breaks_no_pointer(slots: [Slot], frame: [u8], from: Int, memory: [u8], to: Int) -> Bool {
  every slot in slots {
    every offset in slot.pointers {
      every target in slots {
        if slot.is_live
            and items_in_use(slot, frame) > 0
            and frame.le64(slot.offset + offset) is some(pointer)
            and is_inside(low_bits(pointer, slot) - from, target) {
          memory.le64(slot.offset + offset) is some(moved)
            and moved - to == pointer - from
            and low_bits(moved, slot) - to == low_bits(pointer, slot) - from
            and keeps_numbers(target, frame, memory)
            and every other in slots {
              if are_joined(slots, target, other) { keeps_numbers(other, frame, memory) }
            }
        }
      }
    }
  }
}

spec fn writes_only_slots(slots: [Slot], before: [u8], after: [u8]) -> Bool {
  every i, byte in after {
    before.get(i) == byte or any slot in slots { is_inside(i, slot) }
  }
}

// No live array is over its count or comes back with another length, and no array is written past
// its length.
spec fn respects_lengths(slots: [Slot], frame: [u8], before: [u8], after: [u8]) -> Bool {
  every slot in slots {
    if slot.length is some(length) {
      (if slot.is_live {
        number_at(after, length.offset, length.width)
          == number_at(frame, length.offset, length.width)
          <= slot.count
      })
        and every at in slot.offset + slot.size * items_in_use(slot, frame)
            ..slot.offset + slot.size * slot.count {
              after.get(at) == before.get(at)
            }
    }
  }
}

// If nothing in the frame could be taken for a pointer into it, no dead array is written, whatever
// else is live.
spec fn drops_dead_arrays(
  slots: [Slot],
  frame: [u8],
  from: Int,
  before: [u8],
  after: [u8],
) -> Bool {
  has_own_address(slots, frame, from) or every slot in slots {
    if slot.length is not none and not slot.is_live {
      every at in slot.offset..slot.offset + slot.size * slot.count {
        after.get(at) == before.get(at)
      }
    }
  }
}

spec fn has_own_address(slots: [Slot], frame: [u8], from: Int) -> Bool {
  any slot in slots {
    any at in 0..frame.size {
      frame.le64(at) is some(word) and from <= low_bits(word, slot) <= from + frame.size
    }
  }
}

// Each item in use of a live union has a case. If that has no pointers, none of its bytes is lost
// or adjusted, whatever the other cases have there.
spec fn respects_tags(slots: [Slot], frame: [u8], memory: [u8]) -> Bool {
  every slot in slots {
    every item in 0..items_in_use(slot, frame) {
      if slot.is_live and slot.tag is some(tag) {
        keeps_case(tag, slot.offset + item * slot.size, frame, memory)
      }
    }
  }
}

spec fn keeps_case(tag: Tag, start: Int, frame: [u8], memory: [u8]) -> Bool {
  any case in tag.cases {
    case.value == number_at(frame, start + tag.offset, tag.width)
      and (case.pointers.size + case.cursors.size > 0
        or every at in start..start + case.size { memory.get(at) == frame.get(at) })
  }
}

spec fn is_inside(at: Int, slot: Slot) -> Bool {
  slot.offset <= at < slot.offset + slot.size * slot.count
}

// One of them has the other's length in it, or a third slot has both their lengths.
spec fn are_joined(slots: [Slot], a: Slot, b: Slot) -> Bool {
  is_counted_in(a, b)
    or is_counted_in(b, a)
    or any third in slots { is_counted_in(a, third) and is_counted_in(b, third) }
}

spec fn is_counted_in(array: Slot, slot: Slot) -> Bool {
  array.length is some(length) and is_inside(length.offset, slot)
}

spec fn low_bits(word: u64, slot: Slot) -> Int {
  opaque
  word & (u64.max_value() >> min(slot.flag_bits, 16))
}

proof fn low_bits_are_address(word: u64, slot: Slot) {
  claim low_bits(word, slot) == address_in(word, slot.flag_bits)
}

spec fn number_at(frame: [u8], at: Int, width: Size) -> Int {
  if 0 <= at <= frame.size - width { little_endian(frame[at..at + width]) } else { 0 }
}

spec fn items_in_use(slot: Slot, frame: [u8]) -> Int {
  length = slot.length else return slot.count
  value = number_at(frame, length.offset, length.width)
  if value <= slot.count { value } else { 0 }
}

spec fn keeps_numbers(slot: Slot, frame: [u8], memory: [u8]) -> Bool {
  slot.pointers.size + slot.cursors.size > 0
    or slot.tag is not none
    or every at in slot.offset..slot.offset + slot.size * items_in_use(slot, frame) {
      at < frame.size and at < memory.size and memory[at] == frame[at]
    }
}

proof fn stack_is_addressed(task: Task, start: u64, size: Int) {
  require task.can_point_at(start + size)
  claim can_address(task.layout(0).slots, start, size)

  prove every i, slot in task.layout(0).slots {
    every address: u64 {
      if address <= start + size { low_bits(address, slot) == address }
    }
  } by {
    prove identical(task.slot(Object { frame: 0, slot: i }), slot)
    low_bits_are_address(address, slot)
  }
}

proof fn one_frame_is_moved(task: Task, moved: Task, overwritten: [u8]) {
  require task.layouts.size == 1
    and task.frames.size == 1
    and task.frames[0].address == task.address
  require task.is_well_placed() and moved.is_move_of(task, overwritten)

  spec layout = task.layouts[0]

  require layout.size <= 1 << 56 and task.has_sound_frame(0)

  claim loses_no_number(layout.slots, task.stack, moved.stack)
  claim breaks_no_pointer(layout.slots, task.stack, task.address, moved.stack, moved.address)
  claim writes_only_slots(layout.slots, overwritten, moved.stack)

  prove identical(task.layout(0), layout) and identical(moved.layout(0), layout)
  prove moved.frame_start(0) == moved.address
  live_is_needed(task, :even_in_doubt)
  prove every i, slot in layout.slots {
    items_in_use(slot, task.stack) == task.item_count(Object { frame: 0, slot: i })
  }

  prove every i, slot in layout.slots {
    if task.needs(Object { frame: 0, slot: i }, :even_in_doubt) {
      keeps_numbers(slot, task.stack, moved.stack)
    }
  } by {
    if slot.tag is none and slot.pointers.is_empty() and slot.cursors.is_empty() {
      object = Object { frame: 0, slot: i }
      untagged_items_are_whole(task, object)

      prove moved.has_values_of(task, object)
      prove every at in slot.offset..slot.item_start(task.item_count(object)) {
        moved.byte(0, at) == task.byte(0, at)
      }
    }
  }

  prove every i, slot in layout.slots {
    every offset in slot.pointers {
      every j, target in layout.slots {
        if slot.is_live
            and items_in_use(slot, task.stack) > 0
            and task.stack.le64(slot.offset + offset) is some(pointer)
            and is_inside(low_bits(pointer, slot) - task.address, target) {
          moved.stack.le64(slot.offset + offset) is some(now)
            and now - moved.address == pointer - task.address
            and low_bits(now, slot) - moved.address == low_bits(pointer, slot) - task.address
            and task.needs_all_with(Object { frame: 0, slot: j }, :even_in_doubt)
        }
      }
    }
  } by {
    at = slot.offset + offset
    owner = Object { frame: 0, slot: i }
    held = Pointer { target: task.target(owner, at), is_cursor: false }
    low_bits_are_address(task.word(0, at), slot)
    prove task.has_pointer(owner, at, is_cursor: false)
    targets_are_needed(task, held, :even_in_doubt)
    prove moved.has_repaired(task, held, moved.target(owner, at))
    prove moved.flags(owner, at) == task.flags(owner, at) and identical(moved.slot(owner), slot)
  }

  prove every j, target in layout.slots {
    every k, other in layout.slots {
      if task.needs_all_with(Object { frame: 0, slot: j }, :even_in_doubt)
          and (j == k or are_joined(layout.slots, target, other)) {
        task.needs(Object { frame: 0, slot: k }, :even_in_doubt)
      }
    }
  } by {
    joined_are_needed(task, j, k)
  }
}

proof fn joined_are_needed(task: Task, a: Int, b: Int) {
  spec slots = task.layout(0).slots

  require task.has_sound_frame(0) and 0 <= a < slots.size and 0 <= b < slots.size
  require task.needs_all_with(Object { frame: 0, slot: a }, :even_in_doubt)
  require a == b or are_joined(slots, slots[a], slots[b])

  claim task.needs(Object { frame: 0, slot: b }, :even_in_doubt)
}

// A task with one frame, at the start of its stack, was frozen and has moved.
spec fn is_one_frame_move(task: Task, moved: Task, overwritten: [u8]) -> Bool {
  task.layouts.size == 1
    and task.frames.size == 1
    and task.frames[0].address == task.address
    and task.can_be_frozen()
    and moved.is_move_of(task, overwritten)
    and is_in_order(task.layouts[0])
    and has_sound_lengths(task.layouts[0])
}

proof fn slot_is_placed(task: Task, moved: Task, overwritten: [u8], index: Int) {
  require is_one_frame_move(task, moved, overwritten) and 0 <= index < task.layouts[0].slots.size

  spec (slot, object) = (task.layouts[0].slots[index], Object { frame: 0, slot: index })

  claim identical(task.layout(0), task.layouts[0]) and identical(task.slot(object), slot)
  claim task.frame_start(0) == task.address and moved.frame_start(0) == moved.address
  claim items_in_use(slot, task.stack) == task.item_count(object)
  claim if slot.is_live {
    task.needs(object, :even_in_doubt) and not task.is_faulty(object)
  }

  live_is_needed(task, :even_in_doubt)
  live_is_needed(task, :beyond_doubt)
}

proof fn lengths_are_respected(task: Task, moved: Task, overwritten: [u8]) {
  require is_one_frame_move(task, moved, overwritten)
  claim respects_lengths(task.layouts[0].slots, task.stack, overwritten, moved.stack)

  prove every i, slot in task.layouts[0].slots {
    if slot.is_live and slot.length is some(length) {
      number_at(moved.stack, length.offset, length.width)
        == number_at(task.stack, length.offset, length.width)
        <= slot.count
    }
  } by {
    slot_is_placed(task, moved, overwritten, i)
    length_is_kept(task, Object { frame: 0, slot: i })
    if slot.length is some(length) {
      prove every at in length.offset..length.offset + length.width {
        moved.byte(0, at) == task.byte(0, at)
      }

      same_number(task.stack, moved.stack, length.offset, length.width)
    }
  }

  prove every i, slot in task.layouts[0].slots {
    every at in slot.offset + slot.size * items_in_use(slot, task.stack)..end_of(slot) {
      moved.stack.get(at) == overwritten.get(at)
    }
  } by {
    slot_is_placed(task, moved, overwritten, i)
    use_stays_inside(task, Object { frame: 0, slot: i })
  }
}

proof fn dead_arrays_are_dropped(task: Task, moved: Task, overwritten: [u8]) {
  spec slots = task.layouts[0].slots

  require is_one_frame_move(task, moved, overwritten)

  claim drops_dead_arrays(slots, task.stack, task.address, overwritten, moved.stack)

  prove moved.frame_start(0) == moved.address
  if not has_own_address(slots, task.stack, task.address) {
    prove every owner: Object {
      every pointer: Pointer {
        not (task.stores_pointer(owner, pointer) and task.points_to_any(pointer))
      }
    } by {
      pointer_is_own_address(task, moved, overwritten, owner, pointer)
    }

    prove every i, slot in slots {
      if slot.is_dead_array() { not task.needs(Object { frame: 0, slot: i }, :even_in_doubt) }
    } by {
      only_pointers_keep_dead_arrays(task, Object { frame: 0, slot: i })
    }
  }
}

proof fn pointer_is_own_address(
  task: Task,
  moved: Task,
  overwritten: [u8],
  owner: Object,
  pointer: Pointer,
) {
  require is_one_frame_move(task, moved, overwritten)
  require task.stores_pointer(owner, pointer) and task.points_to_any(pointer)
  claim has_own_address(task.layouts[0].slots, task.stack, task.address)

  prove task.has(owner) and owner.frame == 0 and task.is_frame_well_placed(0)

  use_stays_inside(task, owner)
  prove task.address <= pointer.target <= task.address + task.stack.size
  prove every at: Int {
    if task.has_pointer(owner, at, pointer.is_cursor) {
      0 <= at < task.stack.size
        and task.stack.le64(at) is some(word)
        and low_bits(word, task.slot(owner)) == task.target(owner, at)
    }
  } by {
    low_bits_are_address(task.word(0, at), task.slot(owner))
  }
}

proof fn same_number(a: [u8], b: [u8], at: Int, width: Size) {
  require 0 <= at and width > 0 and every i in at..at + width { a.get(i) == b.get(i) }
  claim number_at(a, at, width) == number_at(b, at, width)
}

proof fn tags_are_respected(task: Task, moved: Task, overwritten: [u8]) {
  require is_one_frame_move(task, moved, overwritten)
  claim respects_tags(task.layouts[0].slots, task.stack, moved.stack)

  prove every i, slot in task.layouts[0].slots {
    every item in 0..items_in_use(slot, task.stack) {
      if slot.is_live and slot.tag is some(tag) {
        keeps_case(tag, slot.offset + item * slot.size, task.stack, moved.stack)
      }
    }
  } by {
    (object, start) = (Object { frame: 0, slot: i }, slot.item_start(item))
    slot_is_placed(task, moved, overwritten, i)
    item_decides(task, object, item)
    prove slot.has_case(task.tag(object, item))
    if slot.tag is some(tag) {
      prove task.tag(object, item) == number_at(task.stack, start + tag.offset, tag.width)
      prove every case in tag.cases {
        every at in start..start + case.size {
          if case.value == task.tag(object, item)
              and case.pointers.is_empty()
              and case.cursors.is_empty() {
            moved.stack.get(at) == task.stack.get(at)
          }
        }
      } by {
        prove case.size <= slot.size
        prove every other in tag.cases {
          if other.value == case.value { other == case }
        }

        prove task.has_plain_byte(object, at)
      }
    }
  }
}
