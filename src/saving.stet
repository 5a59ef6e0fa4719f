// Writes a task's block, in one pass over what's kept.
part proofs/saving, proofs/following

import ./block { Block, Header, Room, add_to_hash, put_header }
import ./coding { put_flags, put_number, put_pointer }
import ./format {
  Contents, all_live_bytes, case_index, case_is_planned, end_before, field_bytes, is_plan_of_fixed,
  item_stores_pointer, plan_has_pointers, first_items_bytes, hash_of, header_bytes, item_bytes,
  items_bytes, live_bytes, part_bytes, place_bytes, places_bytes, plain_items_have_no_pointers,
  pointer_in, alone_bytes, run_bytes, saved_pointer, slot_bytes,
}
import ./freeze_error { FreezeError, StrayPointer }
import ./item_reader { ItemReader, is_readable }
import ./items { saves_item }
import ./kept_slots { KeptSlots, arrays_stay_together, has_arrays_with, keeps_arrays_together }
import ./layout { fits, has_sound_lengths, is_in_order }
import ./places { SlotId, Source, names, objects_are_in_stack, objects_of }
import ./plan { FramePlan, Plan, are_live_by_item, are_dead_arrays_of, is_in_part }
import ./task {
  Object, Pointer, Scope, Task, closed_has_needed, item_decides, live_is_needed, doubt_only_adds,
  targets_are_needed, length_slot_is_needed, length_slot_is_sound, use_stays_inside,
}

// A block as it's being written, and the search for what goes in it.
pub type Writer {
  out: List<u8> = [],
  kept_alone: KeptSlots,
  // The slots on both sides of each cursor that's where two slots touch.
  in_doubt: List<SlotId> = [],
  // It widens once all that's left to save is in doubt.
  scope: Scope = :beyond_doubt,
}

pub fn Writer.new() -> Writer { Writer { kept_alone: KeptSlots.new() } }

pub fn Writer.byte_count(self) -> Size { max(@out.size, @kept_alone.mark_count()) }

pub fn Writer.record_count(self) -> Size { max(@kept_alone.ids.size, @in_doubt.size) }

pub inline fn Writer.make_block(edit self, source: Source) -> Block fails FreezeError {
  spec task = source.task

  proved require task.can_point_at(source.address + source.stack.size)
  claim succeeds == task.can_be_frozen()
  claim if succeeds {
    identical(result.contents.task, task) and identical(result.contents.plans, source.plans)
  }

  @reset(source)
  @put_places(source)
  @save_live(source)
  prove @has_written(source, 0)
  @save_alone(source, from: 0)
  proof search_is_over(task, @found())
  @save_in_doubt(source)
  proof search_is_over(task, @found())
  proof live_is_needed(task, :even_in_doubt)
  Block.new(
    copy @out[..],
    proof_only(Contents { task, plans: source.plans, kept_alone: @kept_alone.objects() }),
  )
}

// This comes first and not last, so that a freeze that was refused leaves nothing for the next.
fn Writer.reset(edit self, source: Source) {
  claim @kept_alone.ids.is_empty() and @in_doubt.is_empty() and @scope is :beyond_doubt
  claim @out.is_empty() and @kept_alone.is_for(source)

  @kept_alone.reset(source)
  @in_doubt.clear()
  @scope = :beyond_doubt
  @out.clear()
}

fn Writer.put_places(edit self, source: Source) {
  spec task = source.task

  proved require @out.is_empty()
  claim @out == header_bytes(task) + places_bytes(task, source.plans)

  // This is negative if rounding down took the origin out of the stack.
  origin = Int(i128(source.origin) - source.address)
  size = if source.places.last() is some(last) { last.end - origin } else { 0 }
  put_header(edit @out, Header {
    room: Room { size, alignment: source.alignment },
    frame_count: source.places.size,
  })

  var previous_end = origin, hash = u32(0)
  for done, place in source.places {
    invariant @out
      == header_bytes(task) + range_list(0, done).flat_map(frame => place_bytes(task, frame))
    invariant previous_end == end_before(task, done) - task.address
    invariant hash == hash_of(task, source.plans, done)

    put_number(edit @out, place.layout)
    put_number(edit @out, place.start - previous_end)
    previous_end = place.end
    hash = add_to_hash(hash, source.plans[place.layout].fingerprint)
  }

  @out.put_le32(hash)
}

fn Writer.save_live(edit self, source: Source) fails FreezeError {
  proved require @is_searching(source) and @scope is :beyond_doubt
  claim if fails { not source.task.can_be_frozen() }
  claim if succeeds {
    @is_searching(source) and @found().has_followed(source.task, 0)
  }

  claim if succeeds { @out == old @out + all_live_bytes(source.task, source.plans) }

  for frame in 0..source.places.size {
    // The block has the live plans of the frames before this one.
    invariant @out
      == old @out
        + range_list(0, frame).flat_map(each => live_bytes(source.task, source.plans, each))
    invariant every owner: Object {
      if owner.frame < frame { @found().has_started(source.task, owner) }
    }

    @save_live_of(source, frame)
  }
}

inline fn Writer.save_live_of(edit self, source: Source, frame: Size) fails FreezeError {
  spec task = source.task

  proved require @is_searching(source) and @scope is :beyond_doubt and frame < source.places.size
  claim if fails { not task.can_be_frozen() }
  claim @is_searching(source) and @found().extends(task, (old self).found())
  claim if succeeds {
    every owner: Object {
      if owner.frame == frame { @found().has_started(task, owner) }
    }
  }

  claim if succeeds { @out == old @out + live_bytes(task, source.plans, frame) }

  plan = source.plan(frame)
  proof live_is_needed(task, :beyond_doubt)
  proof plan_is_used(task, frame, plan.live, none, :beyond_doubt)
  proof live_by_item_are_needed(task, frame, plan.live_by_item)
  @save(source, frame, 0, plan.live)
  spec earlier = @found()
  if not plan.live_by_item.is_empty() { @kept_alone.keep_all(source, frame, plan.live_by_item) }
  proof arrays_stay_together(task, earlier.kept_alone, @kept_alone.objects())
  proof frame_is_started(task, @found(), frame, plan.live, plan.live_by_item)
}

// Saving a slot may keep more of them, so the list grows as it's read.
inline fn Writer.save_alone(edit self, source: Source, from: Size) fails FreezeError {
  proved require @is_searching(source)
    and from <= @kept_alone.ids.size
    and @found().has_followed(source.task, from)
  proved require @has_written(source, from)
  claim if fails { @scope is :beyond_doubt and not source.task.can_be_frozen() }
  claim if succeeds {
    @is_searching(source) and @found().has_followed(source.task, @kept_alone.ids.size)
  }

  claim @scope is :beyond_doubt or @in_doubt == old @in_doubt
  claim (old self).found().kept_alone.is_prefix_of(@found().kept_alone)
  claim if succeeds { @has_written(source, @kept_alone.ids.size) }

  var done = from
  while done < @kept_alone.ids.size {
    decreases @kept_alone.mark_count() - done

    // The block is complete up to the slot that's next.
    invariant @has_written(source, done)
    invariant @is_searching(source)
      and done <= @kept_alone.ids.size
      and @found().has_followed(source.task, done)

    id = @kept_alone.ids[done]
    spec saved = @kept_alone.objects()[..done]
    @save_slot(source, id)
    prove identical(@kept_alone.objects()[..done + 1], saved + [id.object()])
    proof one_more_alone(source.task, source.plans, saved, id.object())
    done += 1
  }
}

// A cursor between two slots belongs to only one of them. The other may be dead and full of stale
// values, which mustn't get a sound stack refused. So these are saved last, and leniently.
fn Writer.save_in_doubt(edit self, source: Source) fails FreezeError {
  proved require @is_searching(source) and @found().has_followed(source.task, @kept_alone.ids.size)
  proved require @has_written(source, @kept_alone.ids.size)
  claim succeeds
    and @is_searching(source)
    and @found().has_followed(source.task, @kept_alone.ids.size)
  claim @found().has_reached_in_doubt(source.task, @in_doubt.size)
  claim @scope is :even_in_doubt and @has_written(source, @kept_alone.ids.size)

  done = @kept_alone.ids.size
  proof doubt_only_adds(source.task)
  @scope = :even_in_doubt
  for index in 0..@in_doubt.size {
    invariant @found().kept_alone.size >= done
      and identical(@kept_alone.objects()[..done], (old @kept_alone).objects())
    invariant @is_searching(source) and @found().has_followed(source.task, done)
    invariant @in_doubt == old @in_doubt and @found().has_reached_in_doubt(source.task, index)

    @kept_alone.reach(source, @in_doubt[index])
  }

  @save_alone(source, from: done)
}

// Saves a slot by itself, and keeps its length's slot.
inline fn Writer.save_slot(edit self, source: Source, id: SlotId) fails FreezeError {
  spec task = source.task
  spec object = id.object()

  proved require @can_save(source, id) and not task.slot(object).is_always_in_use()
  proved require @found().kept_alone.has(object)
  claim if fails { @scope is :beyond_doubt and not task.can_be_frozen() }
  claim @is_searching(source) and @found().extends(task, (old self).found())
  claim @scope is :beyond_doubt or @in_doubt == old @in_doubt
  claim if succeeds { @found().has_followed_from(task, object) }
  claim if succeeds { @out == old @out + alone_bytes(task, source.plans, object) }

  put_number(edit @out, id.frame)
  put_number(edit @out, id.slot)
  frame_plan = source.plan(id.frame)
  slot = frame_plan.slots[id.slot]
  length_slot = frame_plan.length_slot(id.slot)
  proof length_slot_is_needed(task, object, @scope)
  proof length_slot_is_sound(task, object)
  spec earlier = @found()
  if length_slot != id.slot {
    @kept_alone.keep(source, source.id_of(id.frame, length_slot))
  }

  proof arrays_stay_together(task, earlier.kept_alone, @kept_alone.objects())
  prove task.is_kept(@found().kept_alone, task.length_slot(object))
  spec named = @out
  match slot.saving {
    :with_live => panic("a slot in the live plan isn't saved by itself")
    :whole(plan) => {
      proof plan_is_used(task, id.frame, plan, id.slot, @scope)
      @save(source, id.frame, 0, plan)
      proof plan_is_followed(task, @found(), id.frame, plan, id.slot)
      prove @found().has_read(task, object)
    }
    :by_item(items) => @save_items(ItemReader.new(source, id, items.value))
  }

  prove @out == named + slot_bytes(task, object, slot.saving)
  proof unfold alone_bytes(task, source.plans, object)
}

// Saves how many of a slot's items are in use, and then those items.
fn Writer.save_items(edit self, reader: ItemReader) fails FreezeError {
  spec task = reader.source.task
  spec object = reader.id.object()

  proved require @can_save(reader.source, reader.id)
  claim if fails { @scope is :beyond_doubt and not task.can_be_frozen() }
  claim @is_searching(reader.source) and @found().extends(task, (old self).found())
  claim @scope is :beyond_doubt or @in_doubt == old @in_doubt
  claim if succeeds { @found().has_read(task, object) }
  claim if succeeds { @out == old @out + items_bytes(task, object, reader.plan) }

  count = reader.count(@scope)
  put_number(edit @out, count)
  proof use_stays_inside(task, object)
  if reader.plan.is_plain() {
    proof plain_items_have_no_pointers(task, object, reader.plan)
    start = reader.frame_start() + reader.plan.offset
    @out.extend(reader.source.stack[start..start + count * reader.plan.size])
    proof unfold items_bytes(task, object, reader.plan)
    return
  }

  spec counted = @out
  for item in 0..count {
    invariant @out == counted + first_items_bytes(task, object, reader.plan, item)
    invariant @is_searching(reader.source) and @found().extends(task, (old self).found())
    invariant @scope is :beyond_doubt or @in_doubt == old @in_doubt
    invariant every i in 0..item { @found().has_read_item(task, object, i) }

    @save_item(reader, item)
  }

  proof items_are_read(task, @found(), object)
  proof unfold items_bytes(task, object, reader.plan)
}

inline fn Writer.save_item(edit self, reader: ItemReader, item: Size) fails FreezeError {
  spec task = reader.source.task
  spec object = reader.id.object()

  proved require @can_save(reader.source, reader.id)
  proved require item < task.item_count(object)
  claim if fails { @scope is :beyond_doubt and not task.can_be_frozen() }
  claim @is_searching(reader.source) and @found().extends(task, (old self).found())
  claim @scope is :beyond_doubt or @in_doubt == old @in_doubt
  claim if succeeds { @found().has_read_item(task, object, item) }
  claim if succeeds {
    @out == old @out + item_bytes(task, object, reader.plan, item)
  }

  proof case_is_planned(task, object, reader.plan, item)
  proof item_decides(task, object, item)
  index = reader.case_of(item, @scope)
  if reader.plan.tag is not none { put_number(edit @out, index) }
  if reader.plan.cases.get(index) is some(case) {
    proof item_is_used(task, object, item, case.plan, @scope)
    @save(reader.source, reader.id.frame, reader.plan.start(item), case.plan)
    proof item_is_followed(task, @found(), object, item, case.plan)
  }
}

// Saves the part of a frame that the plan is for, and follows its pointers. The plan's offsets
// count from `base` in the frame.
fn Writer.save(edit self, source: Source, frame: Size, base: Size, plan: Plan) fails FreezeError {
  spec task = source.task

  proved require @is_searching(source) and frame < source.places.size
  proved require base <= task.layout(frame).size
    and plan.is_disjoint(task.layout(frame).size - base)
  proved require uses_pointers_of(task, frame, base, plan, @scope)

  claim if fails { @scope is :beyond_doubt and not task.can_be_frozen() }
  claim @is_searching(source) and @found().extends(task, (old self).found())
  claim @scope is :beyond_doubt or @in_doubt == old @in_doubt
  claim if succeeds { @found().has_followed_plan(task, frame, base, plan) }
  claim if succeeds { @out == old @out + part_bytes(task, frame, base, plan) }

  start = source.places[frame].start + base
  bytes = source.stack[start..]
  for done, run in plan.runs {
    invariant @out
      == old @out + plan.runs[..done].flat_map(each => run_bytes(task, frame, base, each))

    @out.extend(bytes[run.offset..run.offset + run.size])
  }

  spec with_runs = @out
  for done, field in plan.pointers {
    invariant @out
      == with_runs + plan.pointers[..done].flat_map(each => field_bytes(task, frame, base, each))
    invariant @is_searching(source) and @found().extends(task, (old self).found())
    invariant @scope is :beyond_doubt or @in_doubt == old @in_doubt
    invariant every i in 0..done {
      @found().has_dealt_with(task, pointer_in(task, frame, base, plan.pointers[i]))
    }

    prove bytes.load_le64(field.offset) == task.word(frame, base + field.offset)
    target = put_flags(edit @out, bytes.load_le64(field.offset), field.flag_bits)
    @save_pointer(source, start + field.offset, target, field.is_cursor)
    proof unfold field_bytes(task, frame, base, field)
  }
}

inline fn Writer.save_pointer(edit self, source: Source, at: Int, target: u64, is_cursor: Bool)
    fails FreezeError {
  spec task = source.task
  spec pointer = Pointer { target, is_cursor }

  proved require @is_searching(source) and task.uses(pointer, @scope)
  claim fails == (@scope is :beyond_doubt and task.is_stray(pointer))
  claim @is_searching(source) and @found().extends(task, (old self).found())
  claim @scope is :beyond_doubt or @in_doubt == old @in_doubt
  claim if succeeds { @found().has_dealt_with(task, pointer) }
  claim if succeeds { @out == old @out + saved_pointer(task, pointer) }

  proof objects_are_in_stack(source)

  // An address below the stack wraps around, to a distance that's beyond it.
  distance = target -% source.address
  size = u64(source.stack.size)
  if distance <= size and @follow(source, Int(distance), is_cursor) {
    put_pointer(edit @out, target - source.origin, is_relative: true)
  } else if distance < size and @scope is :beyond_doubt {
    fail :stray_pointer(StrayPointer { stored_at: source.address + u64(at), target })
  } else {
    put_pointer(edit @out, target, is_relative: false)
  }
}

// Keeps what a pointer to this offset in the stack leads to. Returns false if that's no slot.
fn Writer.follow(edit self, source: Source, offset: Int, is_cursor: Bool) -> Bool {
  spec task = source.task
  spec pointer = Pointer { target: source.address + offset, is_cursor }

  proved require @is_searching(source) and task.uses(pointer, @scope)
  claim result == task.points_to_any(pointer)
  claim @scope is :beyond_doubt or @in_doubt == old @in_doubt
  claim @is_searching(source)
    and @found().extends(task, (old self).found())
    and @found().has_targets(task, pointer)

  here = source.slot_at(offset)
  before = if is_cursor { source.slot_at(offset - 1) } else { none }
  prove every object: Object {
    task.points_to(pointer, object) == (names(here, object) or names(before, object))
  }

  proof doubt_only_adds(task)
  proof targets_are_needed(task, pointer, @scope)
  proof targets_are_needed(task, pointer, :even_in_doubt)

  if here is some(upper) and before is some(lower) and lower != upper and @scope is :beyond_doubt {
    prove task.points_to(pointer, lower.object()) and task.points_to(pointer, upper.object())
    prove lower.object() != upper.object()
    @in_doubt.extend([lower, upper])
    prove objects_of(@in_doubt).has(lower.object()) and objects_of(@in_doubt).has(upper.object())
    prove @found().has_targets(task, pointer)
    proof finds_add_up(task, (old self).found(), @found())
    return true
  }

  if here is some(id) { @kept_alone.reach(source, id) }
  if before is some(id) { @kept_alone.reach(source, id) }
  prove @found().has_targets(task, pointer)
  here is not none or before is not none
}
