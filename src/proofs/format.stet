// Lemmas for reading a block.
part of format

// Where the sections start.
pub spec fn Contents.live_at(self) -> Int {
  header_bytes(@task).size + places_bytes(@task, @plans).size
}

pub spec fn Contents.reached_at(self) -> Int { @live_at() + all_live_bytes(@task, @plans).size }

pub proof fn sections_appear(contents: Contents, bytes: [u8]) {
  spec (task, plans) = (contents.task, contents.plans)

  require bytes == contents.bytes()

  claim appears_at(bytes, header_bytes(task), 0)
  claim appears_at(bytes, places_bytes(task, plans), header_bytes(task).size)
  claim appears_at(bytes, all_live_bytes(task, plans), contents.live_at())
  claim appears_at(bytes, all_reached_bytes(task, plans, contents.reached), contents.reached_at())
  claim bytes.size == contents.reached_at() + all_reached_bytes(task, plans, contents.reached).size
}

pub proof fn room_is_sound(contents: Contents) {
  spec task = contents.task

  require contents.is_complete()

  claim task.alignment() <= 1 << 56 and task.alignment().is_power_of_two()
  claim 0 <= task.room_size() <= 1 << 57
  claim every frame in 0..task.frames.size {
    task.origin() <= task.frame_start(frame)
      and task.frame_end(frame) <= task.origin() + task.room_size()
  }

  alignment_is_strictest(contents, task.frames.size)
}

pub proof fn alignment_is_strictest(contents: Contents, count: Int) {
  spec task = contents.task

  require contents.is_complete() and 0 <= count <= task.frames.size
  decreases count

  claim task.alignment_of_first(count) <= 1 << 56
    and task.alignment_of_first(count).is_power_of_two()
  claim every frame in 0..count {
    task.layout(frame).alignment <= task.alignment_of_first(count)
      and task.layout(frame).alignment.is_power_of_two()
  }

  if count > 0 { alignment_is_strictest(contents, count - 1) }
}

pub proof fn wrong_layout_shows(contents: Contents, plans: [FramePlan], wrong: Int, count: Int) {
  spec task = contents.task

  require contents.differs_only_at(plans, wrong) and 0 <= count <= task.frames.size
  decreases count

  claim (hash_of(task, plans, count) != hash_of(task, contents.plans, count)) == (count > wrong)

  if count > 0 {
    wrong_layout_shows(contents, plans, wrong, count - 1)
    id = layout_id(task, count - 1)
    hash_keeps_difference(
      hash_of(task, plans, count - 1),
      hash_of(task, contents.plans, count - 1),
      plans[id].fingerprint,
      contents.plans[id].fingerprint,
    )
  }
}

// An item's index gives the plan of its case, or no plan if its tag is unknown.
pub proof fn case_is_planned(task: Task, object: Object, items: ItemPlan, item: Int) {
  spec (slot, value) = (task.slot(object), task.tag(object, item))
  spec index = case_index(task, object, items, item)

  require items.is_for(slot) and 0 <= item < task.item_count(object)

  claim (index < items.cases.size) == slot.has_case(value)
  claim if items.cases.get(index) is some(case) { saves_item(case.plan, slot, value) }

  claim if items.tag is none { index == 0 }
}

pub proof fn plain_items_have_no_pointers(task: Task, object: Object, items: ItemPlan) {
  spec slot = task.slot(object)

  require items.is_for(slot) and items.is_plain()

  claim every at: Int {
    every is_cursor: Bool { not task.has_pointer(object, at, is_cursor) }
  }
}
