// Why two tasks that differ only in bytes that aren't in use are frozen and moved alike, and are
// frozen alike even if their flags differ too.
part of task

pub spec fn are_sound_matches(a: Task, b: Task) -> Bool {
  a.matches_but_for_flags(b)
    and every layout in a.layouts { has_sound_lengths(layout) and is_in_order(layout) }
}

proof fn object_is_sound(a: Task, b: Task, object: Object) {
  require are_sound_matches(a, b)
  claim a.has_sound_frame(object.frame) and identical(a.slot(object), b.slot(object))
  claim if a.has(object) { fits(a.slot(object), a.layout(object.frame).size) }
}

proof fn number_is_alike(a: Task, b: Task, frame: Int, at: Int, width: Size) {
  require a.stack.size == b.stack.size
    and a.frame_start(frame) - a.address == b.frame_start(frame) - b.address
  require every i in at..at + width { a.byte(frame, i) == b.byte(frame, i) }
  claim a.number(frame, at, width) == b.number(frame, at, width)
  claim if width == 8 { a.word(frame, at) == b.word(frame, at) }
}

proof fn length_is_alike(a: Task, b: Task, object: Object) {
  require are_sound_matches(a, b) and a.needs(object, :even_in_doubt)
  claim a.length(object) == b.length(object)

  length_is_kept(a, object)
}

// A tag that either of them knows is in use, and so is the same in both.
proof fn tag_is_alike(a: Task, b: Task, object: Object, item: Int) {
  spec slot = a.slot(object)

  require are_sound_matches(a, b)
    and a.needs(object, :even_in_doubt)
    and b.needs(object, :even_in_doubt)
  require a.has(object) and 0 <= item < a.item_count(object) == b.item_count(object)

  claim a.tag(object, item) == b.tag(object, item)
    or not (slot.has_case(a.tag(object, item)) or slot.has_case(b.tag(object, item)))

  if slot.tag is some(tag)
      and (slot.has_case(a.tag(object, item)) or slot.has_case(b.tag(object, item))) {
    start = slot.item_start(item) + tag.offset

    // Either of them may be the one that knows it.
    tag_is_plain(a, object, item)
    tag_is_plain(b, object, item)
    number_is_alike(a, b, object.frame, start, tag.width)
  }
}

pub proof fn pointer_is_in_use(task: Task, object: Object, at: Int, is_cursor: Bool) {
  spec slot = task.slot(object)

  require fits(slot, end_of(slot)) and task.has_pointer(object, at, is_cursor)

  claim every i in at..at + 8 { task.is_in_use(object, i) }
}

spec fn have_alike(a: Task, b: Task, object: Object) -> Bool {
  a.is_faulty(object) == b.is_faulty(object)
    and (every at: Int { a.is_in_use(object, at) == b.is_in_use(object, at) })
    and every at: Int {
      every is_cursor: Bool {
        a.has_pointer(object, at, is_cursor) == b.has_pointer(object, at, is_cursor)
          and if a.has_pointer(object, at, is_cursor) {
            a.target(object, at) == b.target(object, at)
          }
      }
    }
}

proof fn object_is_alike(a: Task, b: Task, object: Object) {
  spec slot = a.slot(object)

  require are_sound_matches(a, b)
    and a.needs(object, :even_in_doubt)
    and b.needs(object, :even_in_doubt)

  claim have_alike(a, b, object)

  length_is_alike(a, b, object)
  prove every item in 0..a.item_count(object) {
    a.tag(object, item) == b.tag(object, item)
      or not (slot.has_case(a.tag(object, item)) or slot.has_case(b.tag(object, item)))
  } by {
    tag_is_alike(a, b, object, item)
  }

  use_is_alike(a, b, object)
  prove every at: Int {
    every is_cursor: Bool {
      if a.has_pointer(object, at, is_cursor) { a.target(object, at) == b.target(object, at) }
    }
  }
}

proof fn use_is_alike(a: Task, b: Task, object: Object) {
  spec slot = a.slot(object)

  require identical(slot, b.slot(object)) and a.length(object) == b.length(object)
  require every item in 0..a.item_count(object) {
    a.tag(object, item) == b.tag(object, item)
      or not (slot.has_case(a.tag(object, item)) or slot.has_case(b.tag(object, item)))
  }

  claim a.is_faulty(object) == b.is_faulty(object)
  claim every at: Int { a.is_in_use(object, at) == b.is_in_use(object, at) }
  claim every at: Int {
    every is_cursor: Bool {
      a.has_pointer(object, at, is_cursor) == b.has_pointer(object, at, is_cursor)
    }
  }
}

proof fn places_are_alike(a: Task, b: Task) {
  require identical(Task { ..a, stack: b.stack }, b) and a.stack.size == b.stack.size
  claim a.is_well_placed() == b.is_well_placed()
  claim every end: Int { a.can_point_at(end) == b.can_point_at(end) }
  claim every pointer: Pointer {
    every object: Object { a.points_to(pointer, object) == b.points_to(pointer, object) }
  }

  claim every pointer: Pointer { a.points_to_any(pointer) == b.points_to_any(pointer) }
}

proof fn chain_is_alike(a: Task, b: Task, chain: Chain, end: Object, scope: Scope, at: Int) {
  require are_sound_matches(a, b)
    and a.is_chain_to(chain, end, scope)
    and 0 <= at < chain.objects.size
  decreases at
  claim a.needs(chain.objects[at], scope) and b.needs(chain.objects[at], scope)

  if at == 0 {
    live_is_needed(a, scope)
    live_is_needed(b, scope)
  } else {
    (owner, object) = (chain.objects[at - 1], chain.objects[at])
    chain_is_alike(a, b, chain, end, scope, at - 1)
    doubt_only_adds(a)
    doubt_only_adds(b)
    object_is_alike(a, b, owner)
    link_is_alike(a, b, owner, object, scope)
    link_is_needed(a, owner, object, scope)
  }
}

proof fn link_is_alike(a: Task, b: Task, owner: Object, object: Object, scope: Scope) {
  require identical(Task { ..a, stack: b.stack }, b) and a.stack.size == b.stack.size
  require have_alike(a, b, owner) and a.links(owner, object, scope)
  claim b.links(owner, object, scope)

  places_are_alike(a, b)
  prove every each: Object { a.length_slot(each) == b.length_slot(each) }
  prove every pointer: Pointer {
    if a.reaches(pointer, object, scope) { b.reaches(pointer, object, scope) }
  }

  prove every pointer: Pointer {
    if a.stores_pointer(owner, pointer) { b.stores_pointer(owner, pointer) }
  }
}

// Whatever the first needs, the second needs too, and makes the same of.
proof fn needs_are_alike(a: Task, b: Task, scope: Scope) {
  require are_sound_matches(a, b)
  claim every object: Object {
    if a.needs(object, scope) { b.needs(object, scope) and have_alike(a, b, object) }
  } by {
    prove every chain: Chain {
      if a.is_chain_to(chain, object, scope) { b.needs(object, scope) }
    } by {
      chain_is_alike(a, b, chain, object, scope, chain.objects.size - 1)
    }

    doubt_only_adds(a)
    doubt_only_adds(b)
    object_is_alike(a, b, object)
  }
}

proof fn match_is_frozen(a: Task, b: Task) {
  require are_sound_matches(a, b)
  claim if b.can_be_frozen() { a.can_be_frozen() }

  places_are_alike(a, b)
  needs_are_alike(a, b, :beyond_doubt)
  prove every pointer: Pointer {
    every owner: Object {
      if a.needs(owner, :beyond_doubt) and a.stores_pointer(owner, pointer) {
        b.needs(owner, :beyond_doubt) and b.stores_pointer(owner, pointer)
      }
    }
  }
}

pub proof fn matches_are_accepted_alike(a: Task, b: Task) {
  require are_sound_matches(a, b)
  claim a.can_be_frozen() == b.can_be_frozen()
  claim a.alignment() == b.alignment() and a.room_size() == b.room_size()
  claim every end: Int { a.can_point_at(end) == b.can_point_at(end) }
  claim every object: Object {
    a.needs(object, :even_in_doubt) == b.needs(object, :even_in_doubt)
  }

  // Matching goes both ways.
  needs_are_alike(a, b, :even_in_doubt)
  needs_are_alike(b, a, :even_in_doubt)
  match_is_frozen(a, b)

  // That accepts the first if the second is accepted, and this is the other way round.
  match_is_frozen(b, a)
}

// ## Twins, which have the same flags too

pub spec fn are_sound_twins(a: Task, b: Task) -> Bool {
  a.is_twin_of(b) and are_sound_matches(a, b)
}

pub proof fn twins_match(a: Task, b: Task) {
  require a.is_twin_of(b) and every layout in a.layouts {
    every slot in layout.slots { fits(slot, layout.size) }
  }

  claim a.matches_but_for_flags(b)

  prove every object: Object {
    (if a.needs(object, :even_in_doubt) { a.shares_values_with(b, object) })
      and if b.needs(object, :even_in_doubt) { b.shares_values_with(a, object) }
  } by {
    if a.needs(object, :even_in_doubt) { twin_shares_values(a, b, object) }
    if b.needs(object, :even_in_doubt) { twin_shares_values(b, a, object) }
  }
}

proof fn twin_shares_values(a: Task, b: Task, object: Object) {
  require a.is_twin_of(b) and a.needs(object, :even_in_doubt)
  require every layout in a.layouts {
    every slot in layout.slots { fits(slot, layout.size) }
  }

  claim a.shares_values_with(b, object)
  claim every at: Int {
    every is_cursor: Bool {
      if a.has_pointer(object, at, is_cursor) {
        a.word(object.frame, at) == b.word(object.frame, at)
      }
    }
  }

  prove every at: Int {
    every is_cursor: Bool {
      if a.has_pointer(object, at, is_cursor) {
        a.word(object.frame, at) == b.word(object.frame, at)
      }
    }
  } by {
    pointer_is_in_use(a, object, at, is_cursor)
  }
}

// Both have been moved to the same address, over the same bytes.
pub spec fn are_moves_of_twins(
  a: Task,
  b: Task,
  new_a: Task,
  new_b: Task,
  overwritten: [u8],
) -> Bool {
  are_sound_twins(a, b)
    and new_a.is_move_of(a, overwritten)
    and new_b.is_move_of(b, overwritten)
    and new_a.address == new_b.address
    and new_a.frames == new_b.frames
}

proof fn pointer_comes_back_alike(
  a: Task,
  b: Task,
  new_a: Task,
  new_b: Task,
  pointer: Pointer,
  now_a: Int,
  now_b: Int,
) {
  require identical(Task { ..a, stack: b.stack }, b) and a.stack.size == b.stack.size
  require identical(Task { ..new_a, stack: new_b.stack }, new_b)
  require new_a.has_repaired(a, pointer, now_a) and new_b.has_repaired(b, pointer, now_b)
  claim now_a == now_b
}

proof fn word_has_bytes(a: [u8], b: [u8], at: Int) {
  require 0 <= at <= a.size - 8 and a.size == b.size and a.load_le64(at) == b.load_le64(at)
  claim every i in at..at + 8 { a[i] == b[i] }
}

proof fn byte_comes_back_alike(
  a: Task,
  b: Task,
  new_a: Task,
  new_b: Task,
  overwritten: [u8],
  object: Object,
  at: Int,
) {
  spec frame = object.frame

  require are_moves_of_twins(a, b, new_a, new_b, overwritten) and a.has(object)
  require a.needs(object, :even_in_doubt) and a.is_in_use(object, at)

  claim new_a.byte(frame, at) == new_b.byte(frame, at)

  object_is_sound(a, b, object)
  use_stays_inside(a, object)
  needs_are_alike(a, b, :even_in_doubt)
  twin_shares_values(a, b, object)
  prove b.needs(object, :even_in_doubt) and have_alike(a, b, object)
  prove identical(Task { ..new_a, stack: new_b.stack }, new_b)
  prove new_a.is_frame_well_placed(frame) and identical(new_a.layout(frame), a.layout(frame))
  prove every start in at - 7..=at {
    every is_cursor: Bool {
      if a.has_pointer(object, start, is_cursor) { new_a.byte(frame, at) == new_b.byte(frame, at) }
    }
  } by {
    pointer = Pointer { target: a.target(object, start), is_cursor }
    prove new_a.has_pointers_of(a, object) and new_b.has_pointers_of(b, object)
    pointer_comes_back_alike(
      a,
      b,
      new_a,
      new_b,
      pointer,
      new_a.target(object, start),
      new_b.target(object, start),
    )
    word_has_bytes(new_a.stack, new_b.stack, new_a.frame_start(frame) - new_a.address + start)
  }

  if a.has_plain_byte(object, at) { prove b.has_plain_byte(object, at) }
}

proof fn written_bytes_are_alike(a: Task, b: Task, new_a: Task, new_b: Task, overwritten: [u8]) {
  require are_moves_of_twins(a, b, new_a, new_b, overwritten)
  claim every i, byte in new_a.stack { byte == overwritten[i] or byte == new_b.stack[i] }

  prove every i, byte in new_a.stack {
    every object: Object {
      if a.needs(object, :even_in_doubt)
          and new_a.start(object) <= new_a.address + i < new_a.end(object)
          and a.is_in_use(object, new_a.address + i - new_a.frame_start(object.frame)) {
        byte == new_b.stack[i]
      }
    }
  } by {
    byte_comes_back_alike(
      a,
      b,
      new_a,
      new_b,
      overwritten,
      object,
      new_a.address + i - new_a.frame_start(object.frame),
    )
  }
}

pub proof fn twins_come_back_alike(a: Task, b: Task, new_a: Task, new_b: Task, overwritten: [u8]) {
  require are_sound_twins(a, b) and new_a.address == new_b.address
  require new_a.is_move_of(a, overwritten) and new_b.is_move_of(b, overwritten)
  claim new_a.stack == new_b.stack and new_a.frames == new_b.frames

  written_bytes_are_alike(a, b, new_a, new_b, overwritten)
  written_bytes_are_alike(b, a, new_b, new_a, overwritten)
}
