// What holds while a freeze searches for the slots to keep.
part of freezing

spec fn are_places_of(task: Task, places: [Place]) -> Bool {
  places.size == task.frames.size and every i in 0..places.size { is_place_of(task, places, i) }
}

spec fn is_place_of(task: Task, places: [Place], frame: Int) -> Bool {
  places.get(frame) is some(place)
    and task.frames.get(frame) is some(found)
    and place.layout == Int(found.layout)
    and place.start == task.frame_start(frame) - task.address
    and place.end == task.frame_end(frame) - task.address
    and every i in 0..frame {
      places[i].first_slot + task.layout(i).slots.size <= place.first_slot
    }
}

spec fn SlotId.object(self) -> Object { Object { frame: @frame, slot: @slot } }

spec fn SlotId.is_in(self, task: Task, places: [Place]) -> Bool {
  places.get(@frame) is some(place)
    and @slot < task.layout(@frame).slots.size
    and @number == place.first_slot + @slot
}

spec fn objects_of(ids: [SlotId]) -> List<Object> { ids.map(id => id.object()) }

spec fn names(id: SlotId?, object: Object) -> Bool {
  id is some(found) and found.object() == object
}

spec fn has_marks_for(task: Task, places: [Place], mark_count: Int) -> Bool {
  every i, place in places { place.first_slot + task.layout(i).slots.size <= mark_count }
}

spec fn marks_match(marks: [Bool], reached: [SlotId]) -> Bool {
  (every id in reached { marks.get(id.number) == true }) and every number, is_marked in marks {
    if is_marked {
      any id in reached { id.number == number }
    }
  }
}

// All that has been found is needed.
spec fn Workspace.is_searching(self, task: Task) -> Bool {
  are_places_of(task, @places)
    and has_marks_for(task, @places, @is_reached.size)
    and (every id in @reached {
      id.is_in(task, @places)
        and task.needs(id.object(), @is_certain)
        and not task.slot(id.object()).is_live
    })
    and every id in @candidates { id.is_in(task, @places) and task.needs(id.object(), false) }
}

spec data Found { reached: List<Object>, candidates: List<Object>, is_certain: Bool }

spec fn Workspace.found(self) -> Found {
  Found {
    reached: objects_of(@reached),
    candidates: objects_of(@candidates),
    is_certain: @is_certain,
  }
}

// What the pointer leads to is kept, or else it's in doubt and is a candidate.
spec fn Found.has_targets(self, task: Task, pointer: Pointer) -> Bool {
  opaque
  every object: Object {
    if task.points_to(pointer, object) {
      task.is_kept(@reached, object)
        or (not task.leads_to(pointer, object, true) and @candidates.has(object))
    }
  }
}

spec fn Found.has_dealt_with(self, task: Task, pointer: Pointer) -> Bool {
  @has_targets(task, pointer) and not (@is_certain and task.is_stray(pointer))
}

spec fn Found.has_followed_from(self, task: Task, owner: Object) -> Bool {
  every pointer: Pointer {
    if task.holds(owner, pointer) { @has_dealt_with(task, pointer) }
  }
}

// The pointers of the live slots have been followed, and so have those of the first `count` others.
spec fn Found.has_followed(self, task: Task, count: Int) -> Bool {
  count <= @reached.size
    and (every owner: Object {
      if task.slot(owner).is_live { @has_followed_from(task, owner) }
    })
    and every i in 0..count { @has_followed_from(task, @reached[i]) }
}

spec fn Found.extends(self, task: Task, earlier: Found) -> Bool {
  earlier.reached.is_prefix_of(@reached) and every pointer: Pointer {
    if earlier.has_targets(task, pointer) { @has_targets(task, pointer) }
  }
}

proof fn finds_add_up(task: Task, earlier: Found, later: Found) {
  require earlier.reached.is_prefix_of(later.reached)
  require every object in earlier.candidates {
    later.candidates.has(object) or task.is_kept(later.reached, object)
  }

  claim later.extends(task, earlier)
}

// Once every pointer has been followed, nothing that's needed is left out.
proof fn search_is_over(task: Task, found: Found) {
  require found.has_followed(task, found.reached.size)
  require found.is_certain or found.candidates.is_empty()
  claim every object: Object {
    if task.needs(object, found.is_certain) { task.is_kept(found.reached, object) }
  }

  claim every pointer: Pointer {
    not (found.is_certain and task.uses(pointer, true) and task.is_stray(pointer))
  }

  closed_has_needed(task, found.reached, found.is_certain)
}

proof fn plan_has_pointers(task: Task, frame: Int, plan: Plan, alone: Int?) {
  require plan.saves(task.layout(frame), alone)
  claim every field in plan.pointers {
    any slot in 0..task.layout(frame).slots.size {
      is_in_part(task.layout(frame), alone, slot)
        and task.holds(Object { frame, slot }, pointer_in(task, frame, field))
    }
  }

  claim every owner: Object {
    every pointer: Pointer {
      if owner.frame == frame
          and is_in_part(task.layout(frame), alone, owner.slot)
          and task.holds(owner, pointer) {
        any field in plan.pointers { pointer_in(task, frame, field) == pointer }
      }
    }
  }
}

proof fn objects_are_in_stack(source: Source, places: [Place]) {
  require are_places_of(source.task, places)
  claim every object: Object {
    if source.task.start(object) < source.task.end(object) {
      0 <= object.frame < places.size
        and source.address + places[object.frame].start <= source.task.start(object)
        and source.task.end(object)
          <= source.address + places[object.frame].end
          <= source.address + source.stack.size
    }
  }
}

// What `out` holds once the first `count` of the reached slots have been saved.
spec fn Workspace.has_written(self, source: Source, count: Int) -> Bool {
  0 <= count <= @reached.size
    and @out
      == Contents {
        task: source.task,
        plans: source.plans,
        reached: objects_of(@reached)[..count],
      }.bytes()
}

proof fn one_more_reached(task: Task, plans: [FramePlan], reached: [Object], object: Object) {
  claim Contents { task, plans, reached: reached + [object] }.bytes()
    == Contents { task, plans, reached }.bytes() + reached_bytes(task, plans, object)
}
