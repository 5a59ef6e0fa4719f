// Lemmas about which of an object's bytes are in use.
part of task

// No byte or pointer is in use outside the items that are.
pub proof fn use_stays_inside(task: Task, object: Object) {
  spec slot = task.slot(object)
  spec count = task.item_count(object)

  require fits(slot, end_of(slot))

  claim slot.offset <= slot.item_start(count) <= end_of(slot)
  claim every at: Int {
    if task.is_in_use(object, at) { slot.offset <= at < slot.item_start(count) }
  }

  claim every at: Int {
    every is_cursor: Bool {
      if task.has_pointer(object, at, is_cursor) { slot.offset <= at <= slot.item_start(count) - 8 }
    }
  }
}

// Only an item's own tag says what's in use there, and no pointer runs into it from below.
pub proof fn item_decides(task: Task, object: Object, item: Int) {
  spec slot = task.slot(object)
  spec (base, value) = (slot.item_start(item), task.tag(object, item))

  require fits(slot, end_of(slot)) and 0 <= item < task.item_count(object)

  claim slot.offset <= base and base + slot.size == slot.item_start(item + 1) <= end_of(slot)
  claim every at in base..base + slot.size {
    task.is_in_use(object, at) == slot.item_uses(value, at - base)
  }

  claim every at in base..base + slot.size {
    every is_cursor: Bool {
      task.has_pointer(object, at, is_cursor) == slot.item_has_pointer(value, at - base, is_cursor)
    }
  }

  claim every at in base - 7..base {
    every is_cursor: Bool { not task.has_pointer(object, at, is_cursor) }
  }

  prove every at in base - 7..base + slot.size {
    every other in 0..task.item_count(object) {
      if other != item {
        (at < base or not slot.item_uses(task.tag(object, other), at - slot.item_start(other)))
          and every is_cursor: Bool {
            not slot.item_has_pointer(
              task.tag(object, other),
              at - slot.item_start(other),
              is_cursor,
            )
          }
      }
    }
  }
}

pub proof fn untagged_items_are_whole(task: Task, object: Object) {
  spec slot = task.slot(object)
  spec count = task.item_count(object)

  require fits(slot, end_of(slot)) and slot.tag is none

  claim every at: Int {
    task.is_in_use(object, at) == (slot.offset <= at < slot.item_start(count))
  }

  prove every at in slot.offset..slot.item_start(count) { task.is_in_use(object, at) } by {
    item = (at - slot.offset) / slot.size
    prove 0 <= item < count and slot.item_uses(task.tag(object, item), at - slot.item_start(item))
  }
}

// For a slot with no length or tag, the frame's contents make no difference.
pub proof fn fixed_slot_is_whole(task: Task, object: Object) {
  spec slot = task.slot(object)

  require fits(slot, end_of(slot)) and slot.is_fixed()

  claim not task.is_faulty(object)
  claim every at: Int { task.is_in_use(object, at) == slot.has_byte(at) }
  claim every at: Int {
    every is_cursor: Bool {
      task.has_pointer(object, at, is_cursor) == slot.declares_pointer(at, is_cursor)
    }
  }

  untagged_items_are_whole(task, object)
}

pub spec fn Task.has_sound_frame(self, frame: Int) -> Bool {
  layout = @layout(frame)
  has_sound_lengths(layout) and is_in_order(layout)
}

// An array's length is in just one slot, which has no length of its own.
pub proof fn length_slot_is_sound(task: Task, array: Object) {
  spec layout = task.layout(array.frame)

  require task.has_sound_frame(array.frame)

  claim task.slot(task.length_slot(array)).length is none
  claim task.length_slot(task.length_slot(array)) == task.length_slot(array)
  claim if task.slot(array).length is some(length) {
    every i, slot in layout.slots {
      slot.has_byte(length.offset) == (i == task.length_slot(array).slot)
    }
  }
}

// A needed array's length is in the plain bytes of a needed slot.
pub proof fn length_is_kept(task: Task, array: Object) {
  require task.has_sound_frame(array.frame) and task.needs(array, :even_in_doubt)
  claim if task.slot(array).length is some(length) {
    length.width is 1 | 2 | 4 | 8 and any holder: Object {
      holder.frame == array.frame
        and task.needs(holder, :even_in_doubt)
        and every at in length.offset..length.offset + length.width {
          task.has_plain_byte(holder, at)
        }
    }
  }

  if task.slot(array).length is some(length) {
    layout = task.layout(array.frame)
    prove length.fits(layout)
    if layout.slots.find_where(slot => slot.can_store_length(length)) is some(slot) {
      holder = Object { frame: array.frame, slot }
      length_slot_is_needed(task, array, :even_in_doubt)
      fixed_slot_is_whole(task, holder)
      prove every at in length.offset..length.offset + length.width {
        task.has_plain_byte(holder, at)
      }
    }
  }
}

// A tag that has a case is in use, and in no pointer.
pub proof fn tag_is_plain(task: Task, object: Object, item: Int) {
  spec slot = task.slot(object)

  require fits(slot, task.layout(object.frame).size) and 0 <= item < task.item_count(object)

  claim if slot.tag is some(tag) and slot.has_case(task.tag(object, item)) {
    every at in slot.item_start(item) + tag.offset..slot.item_start(item) + tag.offset + tag.width {
      task.has_plain_byte(object, at)
    }
  }
}
