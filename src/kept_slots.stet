// The slots that a freeze keeps alone, which are all that it keeps outside its frames' live plans.
part proofs/kept_slots

import ./places { Place, SlotId, Source, are_numbered_below, objects_of }
import ./plan { are_dead_arrays_of }
import ./task { Object, Task }

pub type KeptSlots {
  // In the order that they were found.
  pub readonly ids: List<SlotId>,
  // By a slot's number, whether it's in `ids`.
  marks: List<Bool>,
  // The freeze that they're for.
  pub readonly task: ProofOnly<Task>,
  pub readonly places: ProofOnly<List<Place>>,
}
  claim marks_match(@marks, @ids) and are_numbered_below(@task, @places, @marks.size)
  // So no slot is kept twice, and a search ends.
  claim @ids.size == @marks.count(is_marked => is_marked)
  claim every id in @ids {
    id.is_in(@task, @places) and not @task.slot(id.object()).is_always_in_use()
  }
  claim every method except [reset] { @extends(old self) }

pub spec fn KeptSlots.objects(self) -> List<Object> { objects_of(@ids) }

pub spec fn KeptSlots.is_for(self, source: Source) -> Bool {
  identical(@task, source.task) and @places == source.places
}

// They're for the same freeze, and slots have only been added.
pub spec fn KeptSlots.extends(self, earlier: KeptSlots) -> Bool {
  identical(@task, earlier.task)
    and @places == earlier.places
    and @marks.size == earlier.marks.size
    and earlier.objects().is_prefix_of(@objects())
}

pub fn KeptSlots.new() -> KeptSlots {
  claim result.ids.is_empty()

  spec no_task = Task { layouts: [], stack: [], address: 0, frames: [] }
  KeptSlots { ids: [], marks: [], task: proof_only(no_task), places: proof_only([]) }
}

// There's a mark for each slot of the stack that had the most.
pub fn KeptSlots.mark_count(self) -> Size { @marks.size }

// Forgets the last freeze's slots, and makes ready for this one's.
pub inline fn KeptSlots.reset(edit self, source: Source) {
  claim @is_for(source) and @ids.is_empty()

  for done, id in @ids {
    invariant every number, is_marked in @marks {
      if is_marked {
        any i in done..@ids.size { @ids[i].number == number }
      }
    }

    @marks[id.number] = false
  }

  @ids.clear()
  @marks.grow_to(source.slot_count, false)
  @task = proof_only(source.task)
  @places = proof_only(source.places)
}

// Keeps a slot that a pointer leads to, live or not, and the dead arrays that go with it. Each
// array keeps its length's slot when it's saved.
pub inline fn KeptSlots.reach(edit self, source: Source, id: SlotId) {
  spec task = source.task
  spec target = id.object()

  proved require @is_for(source) and id.is_in(task, source.places)
  proved require keeps_arrays_together(task, @objects())
  claim keeps_arrays_together(task, @objects())
  claim task.is_kept(@objects(), target) and has_arrays_with(task, @objects(), target)
  claim every object in @objects() {
    (old self).objects().has(object) or task.goes_with(target, object)
  }

  arrays = source.plan(id.frame).dead_arrays_with(id.slot)
  proof dead_arrays_are_listed(task, target, arrays)

  // They're only ever kept together, so the first one says whether an earlier pointer kept them.
  if arrays.first() is some(first) and not @marks[source.id_of(id.frame, first).number] {
    @keep_all(source, id.frame, arrays)
  } else {
    proof if arrays.first() is some(first) {
      prove (old self).objects().has(Object { frame: id.frame, slot: first })
    }
  }

  prove has_arrays_with(task, @objects(), target)
  @keep(source, id)
  proof arrays_are_added(task, (old self).objects(), @objects(), target)
}

// Callers skip this for an empty list, so that frames with no lengths or tags make no call.
pub fn KeptSlots.keep_all(edit self, source: Source, frame: Size, slots: [Size]) {
  spec task = source.task

  proved require @is_for(source) and frame < source.places.size
  proved require every slot in slots { task.has(Object { frame, slot }) }
  claim every slot in slots { task.is_kept(@objects(), Object { frame, slot }) }
  claim every object in @objects() {
    (old self).objects().has(object) or any slot in slots { object == Object { frame, slot } }
  }

  for slot in slots { @keep(source, source.id_of(frame, slot)) }
}

// Adds a slot, unless it's here already or is in its frame's live plan.
pub inline fn KeptSlots.keep(edit self, source: Source, id: SlotId) {
  proved require @is_for(source) and id.is_in(source.task, source.places)
  claim source.task.is_kept(@objects(), id.object())
  claim every object in @objects() { (old self).objects().has(object) or object == id.object() }

  is_saved = source.plan(id.frame).slots[id.slot].saving is :with_live
  if is_saved or @marks[id.number] { return }
  @marks[id.number] = true
  @ids.push(id)
}
