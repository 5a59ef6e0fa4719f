// Why a move, in the words of src/task.stet, passes the check on one frame's bare bytes.
part of proved

// A task with one frame, at the start of its stack, was frozen and has moved.
spec fn is_one_frame_move(task: Task, moved: Task, overwritten: [u8]) -> Bool {
  task.layouts.size == 1
    and task.frames.size == 1
    and task.frames[0].address == task.address
    and task.can_be_frozen()
    and moved.is_move_of(task, overwritten)
    and is_in_order(task.layouts[0])
    and has_sound_lengths(task.layouts[0])
}

proof fn low_bits_are_address(word: u64, slot: Slot) {
  claim low_bits(word, slot) == address_in(word, slot.flag_bits)
}

proof fn stack_is_addressed(task: Task, start: u64, size: Int) {
  require task.can_point_at(start + size)
  claim can_address(task.layout(0).slots, start, size)

  prove every i, slot in task.layout(0).slots {
    every address: u64 {
      if address <= start + size { low_bits(address, slot) == address }
    }
  } by {
    prove identical(task.slot(Object { frame: 0, slot: i }), slot)
    low_bits_are_address(address, slot)
  }
}

proof fn one_frame_is_moved(task: Task, moved: Task, overwritten: [u8]) {
  require is_one_frame_move(task, moved, overwritten)

  spec layout = task.layouts[0]

  claim loses_no_number(layout.slots, task.stack, moved.stack)
  claim breaks_no_pointer(layout.slots, task.stack, task.address, moved.stack, moved.address)
  claim writes_only_slots(layout.slots, overwritten, moved.stack)

  prove identical(task.layout(0), layout) and identical(moved.layout(0), layout)
  prove moved.frame_start(0) == moved.address
  live_is_needed(task, :even_in_doubt)
  prove every i, slot in layout.slots {
    items_in_use(slot, task.stack) == task.item_count(Object { frame: 0, slot: i })
  }

  prove every i, slot in layout.slots {
    if task.needs(Object { frame: 0, slot: i }, :even_in_doubt) {
      keeps_numbers(slot, task.stack, moved.stack)
    }
  } by {
    if slot.tag is none and slot.pointers.is_empty() and slot.cursors.is_empty() {
      object = Object { frame: 0, slot: i }
      untagged_items_are_whole(task, object)

      prove moved.has_values_of(task, object)
      prove every at in slot.offset..slot.item_start(task.item_count(object)) {
        moved.byte(0, at) == task.byte(0, at)
      }
    }
  }

  prove every i, slot in layout.slots {
    every offset in slot.pointers {
      every j, target in layout.slots {
        if slot.is_live
            and items_in_use(slot, task.stack) > 0
            and task.stack.le64(slot.offset + offset) is some(pointer)
            and is_inside(low_bits(pointer, slot) - task.address, target) {
          moved.stack.le64(slot.offset + offset) is some(now)
            and now - moved.address == pointer - task.address
            and low_bits(now, slot) - moved.address == low_bits(pointer, slot) - task.address
            and task.needs_all_with(Object { frame: 0, slot: j }, :even_in_doubt)
        }
      }
    }
  } by {
    at = slot.offset + offset
    owner = Object { frame: 0, slot: i }
    held = Pointer { target: task.target(owner, at), is_cursor: false }
    low_bits_are_address(task.word(0, at), slot)
    prove task.has_pointer(owner, at, is_cursor: false)
    targets_are_needed(task, held, :even_in_doubt)
    prove moved.has_repaired(task, held, moved.target(owner, at))
    prove moved.flags(owner, at) == task.flags(owner, at) and identical(moved.slot(owner), slot)
  }

  prove every j, target in layout.slots {
    every k, other in layout.slots {
      if task.needs_all_with(Object { frame: 0, slot: j }, :even_in_doubt)
          and (j == k or are_joined(layout.slots, target, other)) {
        task.needs(Object { frame: 0, slot: k }, :even_in_doubt)
      }
    }
  } by {
    joined_are_needed(task, j, k)
  }
}

proof fn joined_are_needed(task: Task, a: Int, b: Int) {
  spec slots = task.layout(0).slots

  require task.has_sound_frame(0) and 0 <= a < slots.size and 0 <= b < slots.size
  require task.needs_all_with(Object { frame: 0, slot: a }, :even_in_doubt)
  require a == b or are_joined(slots, slots[a], slots[b])

  claim task.needs(Object { frame: 0, slot: b }, :even_in_doubt)
}

proof fn slot_is_placed(task: Task, moved: Task, overwritten: [u8], index: Int) {
  require is_one_frame_move(task, moved, overwritten) and 0 <= index < task.layouts[0].slots.size

  spec (slot, object) = (task.layouts[0].slots[index], Object { frame: 0, slot: index })

  claim identical(task.layout(0), task.layouts[0]) and identical(task.slot(object), slot)
  claim task.frame_start(0) == task.address and moved.frame_start(0) == moved.address
  claim items_in_use(slot, task.stack) == task.item_count(object)
  claim if slot.is_live {
    task.needs(object, :even_in_doubt) and not task.is_faulty(object)
  }

  live_is_needed(task, :even_in_doubt)
  live_is_needed(task, :beyond_doubt)
}

proof fn lengths_are_respected(task: Task, moved: Task, overwritten: [u8]) {
  require is_one_frame_move(task, moved, overwritten)
  claim respects_lengths(task.layouts[0].slots, task.stack, overwritten, moved.stack)

  prove every i, slot in task.layouts[0].slots {
    if slot.is_live and slot.length is some(length) {
      number_at(moved.stack, length.offset, length.width)
        == number_at(task.stack, length.offset, length.width)
        <= slot.count
    }
  } by {
    slot_is_placed(task, moved, overwritten, i)
    length_is_kept(task, Object { frame: 0, slot: i })
    if slot.length is some(length) {
      prove every at in length.offset..length.offset + length.width {
        moved.byte(0, at) == task.byte(0, at)
      }

      same_number(task.stack, moved.stack, length.offset, length.width)
    }
  }

  prove every i, slot in task.layouts[0].slots {
    every at in slot.offset + slot.size * items_in_use(slot, task.stack)..end_of(slot) {
      moved.stack.get(at) == overwritten.get(at)
    }
  } by {
    slot_is_placed(task, moved, overwritten, i)
    use_stays_inside(task, Object { frame: 0, slot: i })
  }
}

proof fn dead_arrays_are_dropped(task: Task, moved: Task, overwritten: [u8]) {
  spec slots = task.layouts[0].slots

  require is_one_frame_move(task, moved, overwritten)

  claim drops_dead_arrays(slots, task.stack, task.address, overwritten, moved.stack)

  prove moved.frame_start(0) == moved.address
  if not has_own_address(slots, task.stack, task.address) {
    prove every owner: Object {
      every pointer: Pointer {
        not (task.stores_pointer(owner, pointer) and task.points_to_any(pointer))
      }
    } by {
      pointer_is_own_address(task, moved, overwritten, owner, pointer)
    }

    prove every i, slot in slots {
      if slot.is_dead_array() { not task.needs(Object { frame: 0, slot: i }, :even_in_doubt) }
    } by {
      only_pointers_keep_dead_arrays(task, Object { frame: 0, slot: i })
    }
  }
}

proof fn pointer_is_own_address(
  task: Task,
  moved: Task,
  overwritten: [u8],
  owner: Object,
  pointer: Pointer,
) {
  require is_one_frame_move(task, moved, overwritten)
  require task.stores_pointer(owner, pointer) and task.points_to_any(pointer)
  claim has_own_address(task.layouts[0].slots, task.stack, task.address)

  prove task.has(owner) and owner.frame == 0 and task.is_frame_well_placed(0)

  use_stays_inside(task, owner)
  prove task.address <= pointer.target <= task.address + task.stack.size
  prove every at: Int {
    if task.has_pointer(owner, at, pointer.is_cursor) {
      0 <= at < task.stack.size
        and task.stack.le64(at) is some(word)
        and low_bits(word, task.slot(owner)) == task.target(owner, at)
    }
  } by {
    low_bits_are_address(task.word(0, at), task.slot(owner))
  }
}

proof fn same_number(a: [u8], b: [u8], at: Int, width: Size) {
  require 0 <= at and width > 0 and every i in at..at + width { a.get(i) == b.get(i) }
  claim number_at(a, at, width) == number_at(b, at, width)
}

proof fn tags_are_respected(task: Task, moved: Task, overwritten: [u8]) {
  require is_one_frame_move(task, moved, overwritten)
  claim respects_tags(task.layouts[0].slots, task.stack, moved.stack)

  prove every i, slot in task.layouts[0].slots {
    every item in 0..items_in_use(slot, task.stack) {
      if slot.is_live and slot.tag is some(tag) {
        keeps_case(tag, slot.offset + item * slot.size, task.stack, moved.stack)
      }
    }
  } by {
    (object, start) = (Object { frame: 0, slot: i }, slot.item_start(item))
    slot_is_placed(task, moved, overwritten, i)
    item_decides(task, object, item)
    prove slot.has_case(task.tag(object, item))
    if slot.tag is some(tag) {
      prove task.tag(object, item) == number_at(task.stack, start + tag.offset, tag.width)
      prove every case in tag.cases {
        every at in start..start + case.size {
          if case.value == task.tag(object, item)
              and case.pointers.is_empty()
              and case.cursors.is_empty() {
            moved.stack.get(at) == task.stack.get(at)
          }
        }
      } by {
        prove case.size <= slot.size
        prove every other in tag.cases {
          if other.value == case.value { other == case }
        }

        prove task.has_plain_byte(object, at)
      }
    }
  }
}
