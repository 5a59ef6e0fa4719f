// Why a thaw finds each item that's in use, and why writing them in turn restores their slot.
part of thawing

// The step of a move that restores one slot by itself.
spec data Turn { contents: Contents, move: Move, object: Object }

spec fn Turn.is_sound(self) -> Bool {
  @contents.is_complete() and identical(@move.task, @contents.task) and @move.task.has(@object)
}

spec fn Turn.start(self) -> Int { @move.start(@object.frame) }

spec fn Turn.is_for(self, start: Int, origin: Int) -> Bool {
  @is_sound() and start == @start() and origin == @move.address
}

spec fn Turn.slot(self) -> Slot { @move.task.slot(@object) }

spec fn Turn.count(self) -> Int { @move.task.item_count(@object) }

spec fn Turn.part(self) -> Part {
  Part { task: @move.task, frame: @object.frame, alone: @object.slot }
}

spec fn Turn.piece(self, base: Int) -> Piece {
  Piece { task: @move.task, frame: @object.frame, base }
}

spec fn Turn.is_done(self, before: [u8], after: [u8]) -> Bool {
  @move.is_step(before, after, @part())
}

// The first `count` items are in place, and only bytes in use have been written.
spec fn Turn.has_items(self, before: [u8], after: [u8], count: Int) -> Bool {
  opaque
  after.size == before.size
    and (every at in @slot().offset..@slot().item_start(count) {
      @move.has_value(after, @object, at)
    })
    and every i in 0..after.size { after[i] == before[i] or @move.covers(@object, i) }
}

proof fn turn_fits(turn: Turn) {
  spec (task, frame) = (turn.move.task, turn.object.frame)

  require turn.is_sound()

  claim 0 <= frame < task.frames.size and task.is_well_placed() and targets_are_above_origin(task)
  claim fits(turn.slot(), task.layout(frame).size) and 0 <= turn.count() <= turn.slot().count
  claim 0 <= turn.start() <= 1 << 57

  room_is_sound(turn.contents)
}

proof fn items_appear(turn: Turn, items: ItemPlan, bytes: [u8], at: Int) {
  spec (task, object, count) = (turn.move.task, turn.object, turn.count())
  spec rest = if items.is_plain() {
    frame_bytes(task, object.frame, items.offset, count * items.size)
  } else {
    first_items_bytes(task, object, items, count)
  }

  require turn.is_sound() and items.is_for(turn.slot())
  require appears_at(bytes, items_bytes(task, object, items), at)

  claim 0 <= count <= items.count and appears_at(bytes, number_bytes(count), at)
  claim appears_at(bytes, rest, at + number_bytes(count).size)
  claim items_bytes(task, object, items).size == number_bytes(count).size + rest.size
  claim if items.is_plain() { rest.size == count * items.size }

  turn_fits(turn)
}

proof fn item_appears(turn: Turn, items: ItemPlan, bytes: [u8], first: Int, item: Int) {
  spec (task, object) = (turn.move.task, turn.object)
  spec at = first + first_items_bytes(task, object, items, item).size
  spec next = first + first_items_bytes(task, object, items, item + 1).size
  spec index = case_index(task, object, items, item)
  spec head = if items.tag is none { [] } else { number_bytes(index) }
  spec piece = turn.piece(turn.slot().item_start(item))

  require turn.is_sound() and items.is_for(turn.slot()) and 0 <= item < turn.count()
  require appears_at(bytes, first_items_bytes(task, object, items, turn.count()), first)

  claim if items.tag is none { index == 0 } else { appears_at(bytes, number_bytes(index), at) }
  claim if items.cases.get(index) is some(case) {
    saves_item(case.plan, turn.slot(), task.tag(object, item))
      and piece.is_at(bytes, at + head.size, case.plan)
      and next == at + head.size + piece.bytes(case.plan).size
  } else {
    not turn.slot().has_case(task.tag(object, item)) and next == at + head.size
  }

  turn_fits(turn)
  case_is_planned(task, object, items, item)
  all = range_list(0, turn.count())
  piece_appears(bytes, all, each => item_bytes(task, object, items, each), first, item)
}

proof fn item_is_restored(
  turn: Turn,
  item: Int,
  plan: Plan,
  before: [u8],
  earlier: [u8],
  after: [u8],
) {
  spec (move, task, object, slot) = (turn.move, turn.move.task, turn.object, turn.slot())
  spec base = slot.item_start(item)
  spec start = turn.start() + base

  require turn.is_sound() and 0 <= item < turn.count() and turn.has_items(before, earlier, item)
  require saves_item(plan, slot, task.tag(object, item))
  require turn.piece(base).is_written(plan, after, start, move.address)
  require after.size == earlier.size <= 1 << 56
  require every i in 0..after.size { plan.covers(i - start) or after[i] == earlier[i] }

  claim turn.has_items(before, after, item + 1)

  turn_fits(turn)
  item_decides(task, object, item)
  prove every i in 0..after.size {
    after[i] == earlier[i] or (start <= i < start + slot.size and move.covers(object, i))
  }

  prove every at in slot.offset..base { move.has_value(after, object, at) } by {
    prove move.has_value(earlier, object, at)
  }

  prove every at in base..base + slot.size { move.has_value(after, object, at) } by {
    item_has_value(turn, item, plan, after, at)
  }
}

proof fn item_has_value(turn: Turn, item: Int, plan: Plan, stack: [u8], at: Int) {
  spec (move, task, object, slot) = (turn.move, turn.move.task, turn.object, turn.slot())
  spec base = slot.item_start(item)

  require fits(slot, end_of(slot)) and 0 <= item < turn.count() and base <= at < base + slot.size
  require saves_item(plan, slot, task.tag(object, item))
  require turn.piece(base).is_written(plan, stack, turn.start() + base, move.address)

  claim move.has_value(stack, object, at)

  item_decides(task, object, item)
  prove plan.is_disjoint(slot.size)
  prove every field in plan.pointers {
    task.has_pointer(object, base + field.offset, field.is_cursor)
  } by {
    prove plan.has_pointer(field.offset, field.is_cursor)
  }

  prove if task.has_plain_byte(object, at) {
    plan.covers(at - base) and not plan.repairs(at - base)
  }

  prove if task.has_plain_byte(object, at) {
    stack.get(turn.start() + at) == task.byte(object.frame, at)
  }

  prove every is_cursor: Bool {
    if task.has_pointer(object, at, is_cursor) { plan.has_pointer(at - base, is_cursor) }
  }
}

proof fn stale_item_is_skipped(turn: Turn, item: Int, before: [u8], after: [u8]) {
  spec (task, object, slot) = (turn.move.task, turn.object, turn.slot())

  require turn.is_sound() and 0 <= item < turn.count() and turn.has_items(before, after, item)
  require not slot.has_case(task.tag(object, item))

  claim turn.has_items(before, after, item + 1)

  turn_fits(turn)
  item_decides(task, object, item)
}

proof fn items_end(turn: Turn, before: [u8], after: [u8]) {
  require turn.is_sound() and turn.has_items(before, after, turn.count())
  claim turn.is_done(before, after)

  turn_fits(turn)
  use_stays_inside(turn.move.task, turn.object)
  prove turn.move.has_object(after, turn.object)
}

proof fn plain_items_are_restored(turn: Turn, items: ItemPlan, before: [u8], after: [u8]) {
  spec (task, object) = (turn.move.task, turn.object)
  spec (to, size) = (turn.start() + items.offset, turn.count() * items.size)

  require turn.is_sound() and items.is_for(turn.slot()) and items.is_plain()
  require after.size == before.size <= 1 << 56
  require appears_at(after, frame_bytes(task, object.frame, items.offset, size), to)
  require every i in 0..after.size { to <= i < to + size or after[i] == before[i] }

  claim turn.is_done(before, after)

  turn_fits(turn)
  use_stays_inside(task, object)
  untagged_items_are_whole(task, object)
  plain_items_have_no_pointers(task, object, items)
  prove every at in items.offset..items.offset + size {
    after.get(turn.start() + at) == task.byte(object.frame, at)
  }

  items_end(turn, before, after)
}
