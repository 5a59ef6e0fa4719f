// Why the marks tell what's kept, and why the arrays that go together are kept together.
part of kept_slots

spec fn marks_match(marks: [Bool], kept: [SlotId]) -> Bool {
  (every id in kept { marks.get(id.number) == true }) and every number, is_marked in marks {
    if is_marked {
      any id in kept { id.number == number }
    }
  }
}

// The dead arrays that go with the object have been found.
pub spec fn has_arrays_with(task: Task, kept: [Object], object: Object) -> Bool {
  every array: Object {
    if task.slot(array).is_dead_array() and task.goes_with(object, array) { kept.has(array) }
  }
}

pub spec fn keeps_arrays_together(task: Task, kept: [Object]) -> Bool {
  opaque
  every array in kept {
    if task.slot(array).is_dead_array() { has_arrays_with(task, kept, array) }
  }
}

proof fn dead_arrays_are_listed(task: Task, target: Object, arrays: [Size]) {
  spec frame = target.frame

  require are_dead_arrays_of(arrays, task.layout(frame), task.length_slot(target).slot)

  claim every slot in arrays {
    task.slot(Object { frame, slot }).is_dead_array()
      and task.goes_with(target, Object { frame, slot })
  }

  claim every array: Object {
    if task.slot(array).is_dead_array() and task.goes_with(target, array) {
      any slot in arrays { array == Object { frame, slot } }
    }
  }
}

pub proof fn arrays_stay_together(task: Task, earlier: [Object], later: [Object]) {
  require keeps_arrays_together(task, earlier) and earlier.is_prefix_of(later)
  require every object in later { earlier.has(object) or not task.slot(object).is_dead_array() }

  claim keeps_arrays_together(task, later)
}

proof fn arrays_are_added(task: Task, earlier: [Object], later: [Object], target: Object) {
  require keeps_arrays_together(task, earlier) and earlier.is_prefix_of(later)
  require has_arrays_with(task, later, target)
  require every object in later { earlier.has(object) or task.goes_with(target, object) }

  claim keeps_arrays_together(task, later)
}
