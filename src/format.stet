// The bytes that a task freezes into, for claims to use. block.stet describes them in words.
// Freezing is proved to write these, and thawing to restore the task from them.
part proofs/format

import ./block { add_to_hash, hash_keeps_difference }
import ./coding { flags_bytes, number_bytes, pointer_bytes }
import ./items { ItemPlan, saves_item }
import ./layout { Layout, address_in, is_in_order }
import ./plan { Field, FramePlan, Plan, Run, Saving, is_in_part, layouts_of }
import ./task { Object, Pointer, Task, fixed_slot_is_whole }

// A task, the plans that it was frozen by, and the objects that it keeps alone: those that
// aren't in a live plan, and so are saved one by one.
pub spec data Contents { task: Task, plans: List<FramePlan>, kept_alone: List<Object> }

// The objects that are saved are exactly those that the task needs.
pub spec fn Contents.is_complete(self) -> Bool {
  identical(@task.layouts, layouts_of(@plans))
    and @task.is_well_placed()
    and @task.stack.size <= 1 << 56
    and @task.frames.size <= 1 << 56
    and (every object: Object {
      @task.is_kept(@kept_alone, object) == @task.needs(object, :even_in_doubt)
    })
    and every object in @kept_alone {
      @task.has(object) and not @task.slot(object).is_always_in_use()
    }
}

pub spec fn Contents.bytes(self) -> List<u8> {
  opaque
  header_bytes(@task)
    + places_bytes(@task, @plans)
    + all_live_bytes(@task, @plans)
    + all_alone_bytes(@task, @plans, @kept_alone)
}

pub spec fn header_bytes(task: Task) -> List<u8> {
  opaque
  number_bytes(task.room_size())
    + number_bytes(u64.wrap(task.alignment()).trailing_zeros())
    + number_bytes(task.frames.size)
}

pub spec fn places_bytes(task: Task, plans: [FramePlan]) -> List<u8> {
  opaque
  range_list(0, task.frames.size).flat_map(frame => place_bytes(task, frame))
    + hash_of(task, plans, task.frames.size).le_bytes()
}

pub spec fn place_bytes(task: Task, frame: Int) -> List<u8> {
  opaque
  number_bytes(layout_id(task, frame))
    + number_bytes(task.frame_start(frame) - end_before(task, frame))
}

pub spec fn end_before(task: Task, frame: Int) -> Int {
  if frame == 0 { task.origin() } else { task.frame_end(frame - 1) }
}

pub spec fn layout_id(task: Task, frame: Int) -> Int {
  if task.frames.get(frame) is some(found) { Int(found.layout) } else { -1 }
}

// The hash of the first `count` frames' layouts.
pub spec fn hash_of(task: Task, plans: [FramePlan], count: Int) -> u32 {
  if count <= 0 { return 0 }
  plan = plans.get(layout_id(task, count - 1)) else return 0
  add_to_hash(hash_of(task, plans, count - 1), plan.fingerprint)
}

// These plans give one frame another fingerprint than it was frozen with, and no other frame.
pub spec fn Contents.differs_only_at(self, plans: [FramePlan], wrong: Int) -> Bool {
  0 <= wrong < @task.frames.size and every frame in 0..@task.frames.size {
    plans.get(layout_id(@task, frame)) is some(plan)
      and @plans.get(layout_id(@task, frame)) is some(original)
      and (plan.fingerprint != original.fingerprint) == (frame == wrong)
  }
}

pub spec fn all_live_bytes(task: Task, plans: [FramePlan]) -> List<u8> {
  range_list(0, task.frames.size).flat_map(frame => live_bytes(task, plans, frame))
}

pub spec fn live_bytes(task: Task, plans: [FramePlan], frame: Int) -> List<u8> {
  if plans.get(layout_id(task, frame)) is some(plan) {
    part_bytes(task, frame, 0, plan.live)
  } else {
    []
  }
}

pub spec fn all_alone_bytes(task: Task, plans: [FramePlan], kept_alone: [Object]) -> List<u8> {
  kept_alone.flat_map(object => alone_bytes(task, plans, object))
}

pub spec fn alone_bytes(task: Task, plans: [FramePlan], object: Object) -> List<u8> {
  opaque
  frame_plan = plans.get(layout_id(task, object.frame)) else return []
  slot = frame_plan.slots.get(object.slot) else return []
  number_bytes(object.frame) + number_bytes(object.slot) + slot_bytes(task, object, slot.saving)
}

pub spec fn slot_bytes(task: Task, object: Object, saving: Saving) -> List<u8> {
  match saving {
    :with_live => []
    :whole(plan) => part_bytes(task, object.frame, 0, plan)
    :by_item(items) => items_bytes(task, object, items.value)
  }
}

pub spec fn items_bytes(task: Task, object: Object, items: ItemPlan) -> List<u8> {
  opaque
  count = task.item_count(object)
  number_bytes(count)
    + if items.is_plain() {
      frame_bytes(task, object.frame, items.offset, count * items.size)
    } else {
      first_items_bytes(task, object, items, count)
    }
}

pub spec fn first_items_bytes(task: Task, object: Object, items: ItemPlan, count: Int) -> List<u8> {
  range_list(0, count).flat_map(item => item_bytes(task, object, items, item))
}

pub spec fn item_bytes(task: Task, object: Object, items: ItemPlan, item: Int) -> List<u8> {
  opaque
  index = case_index(task, object, items, item)
  (if items.tag is none { [] } else { number_bytes(index) })
    + if items.cases.get(index) is some(case) {
      part_bytes(task, object.frame, task.slot(object).item_start(item), case.plan)
    } else {
      []
    }
}

pub spec fn case_index(task: Task, object: Object, items: ItemPlan, item: Int) -> Int {
  opaque

  claim 0 <= result <= items.cases.size

  items.cases.find_where(case => case.value == task.tag(object, item)) else items.cases.size
}

// The plan's offsets count from `base` in the frame.
pub spec fn part_bytes(task: Task, frame: Int, base: Int, plan: Plan) -> List<u8> {
  opaque
  plan.runs.flat_map(run => run_bytes(task, frame, base, run))
    + plan.pointers.flat_map(field => field_bytes(task, frame, base, field))
}

pub spec fn run_bytes(task: Task, frame: Int, base: Int, run: Run) -> List<u8> {
  frame_bytes(task, frame, base + run.offset, run.size)
}

pub spec fn frame_bytes(task: Task, frame: Int, at: Int, size: Int) -> List<u8> {
  start = task.frame_start(frame) - task.address + at
  if 0 <= start <= start + size <= task.stack.size { task.stack[start..start + size] } else { [] }
}

pub spec fn pointer_in(task: Task, frame: Int, base: Int, field: Field) -> Pointer {
  target = address_in(task.word(frame, base + field.offset), field.flag_bits)
  Pointer { target, is_cursor: field.is_cursor }
}

pub spec fn field_bytes(task: Task, frame: Int, base: Int, field: Field) -> List<u8> {
  opaque
  flags_bytes(task.word(frame, base + field.offset), field.flag_bits)
    + saved_pointer(task, pointer_in(task, frame, base, field))
}

pub spec fn saved_pointer(task: Task, pointer: Pointer) -> List<u8> {
  opaque
  if task.points_to_any(pointer) {
    pointer_bytes(u64.wrap(pointer.target - task.origin()), is_relative: true)
  } else {
    pointer_bytes(u64.wrap(pointer.target), is_relative: false)
  }
}
