// The search for the slots that a task needs. It's told of each pointer as that's saved.
//
// A cursor between two slots belongs to only one of them. The other may be dead and full of stale
// values, which mustn't get a sound stack refused. So the search first finds all that's needed
// beyond doubt, and only then widens to those slots, whose faults are passed over.
part proofs/search

import ./format { item_stores_pointer, pointer_in }
import ./kept_slots { KeptSlots, arrays_stay_together, has_arrays_with, keeps_arrays_together }
import ./places { SlotId, Source, names, objects_of }
import ./plan { Plan, are_live_by_item }
import ./task {
  Object, Pointer, Scope, Task, closed_has_needed, doubt_only_adds, length_slot_is_needed,
  length_slot_is_sound, live_is_needed, targets_are_needed,
}

pub type Search {
  pub readonly kept_alone: KeptSlots,
  // The slots on both sides of each cursor that's where two slots touch.
  pub readonly in_doubt: List<SlotId>,
  pub readonly scope: Scope,
}
  // All that has been found is needed.
  claim every object in @kept_alone.objects() { @kept_alone.task.needs(object, @scope) }
  claim every id in @in_doubt {
    id.is_in(@kept_alone.task, @kept_alone.places)
      and @kept_alone.task.needs_all_with(id.object(), :even_in_doubt)
  }
  claim keeps_arrays_together(@kept_alone.task, @kept_alone.objects())
  claim @scope is :beyond_doubt or @found().has_reached_in_doubt(@kept_alone.task, @in_doubt.size)
  claim every method except [start, widen] { @extends(old self) }

pub spec fn Search.is_for(self, source: Source) -> Bool { @kept_alone.is_for(source) }

// The slot is one of those that the search is now for.
pub spec fn Search.wants(self, source: Source, id: SlotId) -> Bool {
  @is_for(source)
    and id.is_in(source.task, source.places)
    and source.task.needs(id.object(), @scope)
}

// It's the same search at a later step, which has lost nothing that it had found.
pub spec fn Search.extends(self, earlier: Search) -> Bool {
  @kept_alone.extends(earlier.kept_alone)
    and @scope == earlier.scope
    and @found().extends(@kept_alone.task, earlier.found())
}

pub fn Search.new() -> Search {
  Search { kept_alone: KeptSlots.new(), in_doubt: [], scope: :beyond_doubt }
}

// Clearing comes first and not last, so that a freeze that was refused leaves nothing for the next.
pub inline fn Search.start(edit self, source: Source) {
  claim @is_for(source) and @kept_alone.ids.is_empty() and @scope is :beyond_doubt

  @kept_alone.reset(source)
  @in_doubt.clear()
  @scope = :beyond_doubt
}

// Keeps a frame's live slots that have lengths or tags.
pub inline fn Search.keep_live_by_item(edit self, source: Source, frame: Size, slots: [Size]) {
  spec task = source.task

  proved require @is_for(source) and @scope is :beyond_doubt and frame < source.places.size
  proved require are_live_by_item(slots, task.layout(frame))
  claim every object: Object {
    if object.frame == frame and task.slot(object).is_live {
      task.is_kept(@found().kept_alone, object)
    }
  }

  proof live_by_item_are_needed(task, frame, slots)
  if not slots.is_empty() { @kept_alone.keep_all(source, frame, slots) }
  proof arrays_stay_together(task, (old self).found().kept_alone, @kept_alone.objects())
}

// Keeps the slot that holds a kept array's length.
pub inline fn Search.keep_length_of(edit self, source: Source, id: SlotId) {
  spec task = source.task
  spec object = id.object()

  proved require @wants(source, id) and @found().kept_alone.has(object)
  claim task.is_kept(@found().kept_alone, task.length_slot(object))

  length_slot = source.plan(id.frame).length_slot(id.slot)
  proof length_slot_is_needed(task, object, @scope)
  proof length_slot_is_sound(task, object)
  if length_slot != id.slot {
    @kept_alone.keep(source, source.id_of(id.frame, length_slot))
  }

  proof arrays_stay_together(task, (old self).found().kept_alone, @kept_alone.objects())
}

// Keeps what a pointer to this offset in the stack leads to. Returns false if that's no slot.
pub fn Search.follow(edit self, source: Source, offset: Int, is_cursor: Bool) -> Bool {
  spec task = source.task
  spec pointer = Pointer { target: source.address + offset, is_cursor }

  proved require @is_for(source) and task.uses(pointer, @scope)
  claim result == task.points_to_any(pointer) and @found().has_targets(task, pointer)

  proof doubt_only_adds(task)
  proof targets_are_needed(task, pointer, @scope)
  proof targets_are_needed(task, pointer, :even_in_doubt)

  here = source.slot_at(offset)
  if not is_cursor {
    prove every object: Object { task.points_to(pointer, object) == names(here, object) }
    if here is some(id) { @reach(source, id) }
    prove @found().has_targets(task, pointer)
    return here is not none
  }

  before = source.slot_at(offset - 1)
  prove every object: Object {
    task.points_to(pointer, object) == (names(here, object) or names(before, object))
  }

  if here is some(upper) and before is some(lower) and lower != upper and @scope is :beyond_doubt {
    prove task.points_to(pointer, lower.object()) and task.points_to(pointer, upper.object())
    prove lower.object() != upper.object()
    @in_doubt.extend([lower, upper])
    prove objects_of(@in_doubt).has(lower.object()) and objects_of(@in_doubt).has(upper.object())
    prove @found().has_targets(task, pointer)
    proof finds_add_up(task, (old self).found(), @found())
    return true
  }

  if here is some(id) { @reach(source, id) }
  if before is some(id) { @reach(source, id) }
  prove @found().has_targets(task, pointer)
  here is not none or before is not none
}

inline fn Search.reach(edit self, source: Source, id: SlotId) {
  spec task = source.task

  proved require @is_for(source) and id.is_in(task, source.places)
  proved require task.needs_all_with(id.object(), @scope)
  claim @found().has_reached(task, id.object())

  @kept_alone.reach(source, id)
  proof finds_add_up(task, (old self).found(), @found())
}

// Keeps the slots that are in doubt, and from now on follows a cursor to both its sides.
pub fn Search.widen(edit self, source: Source) {
  spec task = source.task
  spec done = (old @kept_alone).ids.size

  proved require @is_for(source) and @found().has_followed(task, done)
  claim @kept_alone.extends(old @kept_alone) and @scope is :even_in_doubt
  claim @found().has_followed(task, done)

  proof doubt_only_adds(task)
  for index, id in @in_doubt {
    invariant every object in @kept_alone.objects() { task.needs(object, :even_in_doubt) }
    invariant every i in 0..index {
      task.is_kept(@kept_alone.objects(), @in_doubt[i].object())
        and has_arrays_with(task, @kept_alone.objects(), @in_doubt[i].object())
    }

    @kept_alone.reach(source, id)
  }

  @scope = :even_in_doubt
  proof finds_add_up(task, (old self).found(), @found())
}
