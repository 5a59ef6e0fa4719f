// Lemmas for reading a block.
part of format

// Where the sections start.
pub spec fn Contents.live_at(self) -> Int {
  header_bytes(@task).size + places_bytes(@task, @plans).size
}

pub spec fn Contents.alone_at(self) -> Int { @live_at() + all_live_bytes(@task, @plans).size }

pub proof fn sections_appear(contents: Contents, bytes: [u8]) {
  spec (task, plans) = (contents.task, contents.plans)

  require bytes == contents.bytes()

  claim appears_at(bytes, header_bytes(task), 0)
  claim appears_at(bytes, places_bytes(task, plans), header_bytes(task).size)
  claim appears_at(bytes, all_live_bytes(task, plans), contents.live_at())
  claim appears_at(bytes, all_alone_bytes(task, plans, contents.kept_alone), contents.alone_at())
  claim bytes.size == contents.alone_at() + all_alone_bytes(task, plans, contents.kept_alone).size
}

pub proof fn room_is_sound(contents: Contents) {
  spec task = contents.task

  require contents.is_complete()

  claim task.alignment() <= 1 << 56 and task.alignment().is_power_of_two()
  claim 0 <= task.room_size() <= 1 << 57
  claim every frame in 0..task.frames.size {
    task.origin() <= task.frame_start(frame)
      and task.frame_end(frame) <= task.origin() + task.room_size()
  }

  alignment_is_strictest(contents, task.frames.size)
}

pub proof fn alignment_is_strictest(contents: Contents, count: Int) {
  spec task = contents.task

  require contents.is_complete() and 0 <= count <= task.frames.size
  decreases count

  claim task.alignment_of_first(count) <= 1 << 56
    and task.alignment_of_first(count).is_power_of_two()
  claim every frame in 0..count {
    task.layout(frame).alignment <= task.alignment_of_first(count)
      and task.layout(frame).alignment.is_power_of_two()
  }

  if count > 0 { alignment_is_strictest(contents, count - 1) }
}

pub proof fn wrong_layout_shows(contents: Contents, plans: [FramePlan], wrong: Int, count: Int) {
  spec task = contents.task

  require contents.differs_only_at(plans, wrong) and 0 <= count <= task.frames.size
  decreases count

  claim (hash_of(task, plans, count) != hash_of(task, contents.plans, count)) == (count > wrong)

  if count > 0 {
    wrong_layout_shows(contents, plans, wrong, count - 1)
    id = layout_id(task, count - 1)
    hash_keeps_difference(
      hash_of(task, plans, count - 1),
      hash_of(task, contents.plans, count - 1),
      plans[id].fingerprint,
      contents.plans[id].fingerprint,
    )
  }
}

// An item's index gives the plan of its case, or no plan if its tag is unknown.
pub proof fn case_is_planned(task: Task, object: Object, items: ItemPlan, item: Int) {
  spec (slot, value) = (task.slot(object), task.tag(object, item))
  spec index = case_index(task, object, items, item)

  require items.is_for(slot) and 0 <= item < task.item_count(object)

  claim (index < items.cases.size) == slot.has_case(value)
  claim if items.cases.get(index) is some(case) { saves_item(case.plan, slot, value) }

  claim if items.tag is none { index == 0 }
}

pub proof fn plain_items_have_no_pointers(task: Task, object: Object, items: ItemPlan) {
  spec slot = task.slot(object)

  require items.is_for(slot) and items.is_plain()

  claim every at: Int {
    every is_cursor: Bool { not task.has_pointer(object, at, is_cursor) }
  }
}

// A plan reads each of a slot's pointers by that slot's flag bits.
pub proof fn fields_have_flag_bits(layout: Layout, plan: Plan, alone: Int?) {
  require is_in_order(layout) and plan.saves(layout, alone)
  claim every field in plan.pointers {
    every slot in layout.slots {
      if slot.declares_pointer(field.offset, field.is_cursor) { field.flag_bits == slot.flag_bits }
    }
  }
}

pub spec fn is_plan_of_fixed(task: Task, frame: Int, plan: Plan, alone: Int?) -> Bool {
  is_in_order(task.layout(frame))
    and plan.saves(task.layout(frame), alone)
    and if alone is some(slot) { task.slot(Object { frame, slot }).is_fixed() }
}

pub proof fn plan_has_pointers(task: Task, frame: Int, plan: Plan, alone: Int?) {
  spec layout = task.layout(frame)

  require is_plan_of_fixed(task, frame, plan, alone)

  claim every field in plan.pointers {
    any slot in 0..layout.slots.size {
      is_in_part(layout, alone, slot)
        and task.stores_pointer(Object { frame, slot }, pointer_in(task, frame, 0, field))
        and field.flag_bits == layout.slots[slot].flag_bits
    }
  }

  claim every owner: Object {
    every pointer: Pointer {
      if owner.frame == frame
          and is_in_part(layout, alone, owner.slot)
          and task.stores_pointer(owner, pointer) {
        any field in plan.pointers {
          pointer_in(task, frame, 0, field) == pointer
            and field.flag_bits == task.slot(owner).flag_bits
        }
      }
    }
  } by {
    pointer_is_planned(task, plan, alone, owner, pointer)
  }

  prove every field in plan.pointers {
    any slot in 0..layout.slots.size {
      is_in_part(layout, alone, slot)
        and layout.slots[slot].declares_pointer(field.offset, field.is_cursor)
    }
  }

  prove every field in plan.pointers {
    every slot in 0..layout.slots.size {
      if is_in_part(layout, alone, slot)
          and layout.slots[slot].declares_pointer(field.offset, field.is_cursor) {
        task.stores_pointer(Object { frame, slot }, pointer_in(task, frame, 0, field))
          and field.flag_bits == layout.slots[slot].flag_bits
      }
    }
  } by {
    fields_have_flag_bits(layout, plan, alone)
    fixed_slot_is_whole(task, Object { frame, slot })
    prove task.has_pointer(Object { frame, slot }, field.offset, field.is_cursor)
  }
}

proof fn pointer_is_planned(task: Task, plan: Plan, alone: Int?, owner: Object, pointer: Pointer) {
  spec layout = task.layout(owner.frame)

  require is_plan_of_fixed(task, owner.frame, plan, alone)
  require is_in_part(layout, alone, owner.slot) and task.stores_pointer(owner, pointer)

  claim any field in plan.pointers {
    pointer_in(task, owner.frame, 0, field) == pointer
      and field.flag_bits == task.slot(owner).flag_bits
  }

  fixed_slot_is_whole(task, owner)
  fields_have_flag_bits(layout, plan, alone)
  prove every at: Int {
    if task.has_pointer(owner, at, pointer.is_cursor) {
      any field in plan.pointers {
        field.offset == at
          and field.is_cursor == pointer.is_cursor
          and field.flag_bits == task.slot(owner).flag_bits
      }
    }
  } by {
    prove plan.has_pointer(at, pointer.is_cursor)
  }
}

pub spec fn item_stores_pointer(task: Task, owner: Object, item: Int, pointer: Pointer) -> Bool {
  opaque
  slot = task.slot(owner)
  any at in 0..slot.size {
    slot.item_has_pointer(task.tag(owner, item), at, pointer.is_cursor)
      and task.target(owner, slot.item_start(item) + at) == pointer.target
  }
}
