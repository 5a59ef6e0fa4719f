// Writes a task's block, in one pass over what's kept.
part proofs/saving

import ./block { Block, Header, Room, add_to_hash, put_header }
import ./coding { put_flags, put_number, put_pointer }
import ./format {
  Contents, all_live_bytes, alone_bytes, case_is_planned, end_before, field_bytes,
  first_items_bytes, hash_of, header_bytes, is_plan_of_fixed, item_bytes, items_bytes, live_bytes,
  part_bytes, place_bytes, places_bytes, plain_items_have_no_pointers, plan_has_pointers,
  pointer_in, run_bytes, saved_pointer, slot_bytes,
}
import ./freeze_error { FreezeError, StrayPointer }
import ./item_reader { ItemReader, is_readable }
import ./items { saves_item }
import ./places { SlotId, Source, objects_are_in_stack }
import ./plan { FramePlan, Plan, is_in_part }
import ./search { Found, Search, search_is_over }
import ./task { Object, Pointer, Scope, Task, item_decides, live_is_needed, use_stays_inside }

// A block as it's being written, and the search for what goes in it.
pub type Writer { out: List<u8>, search: Search }
  // Each step carries the search on, and fails only at a fault that has to be refused.
  claim every method except [make_block] { @search.extends(old @search) }
  claim every method except [make_block] {
    if fails {
      @search.scope is :beyond_doubt and not @search.kept_alone.task.can_be_frozen()
    }
  }

pub fn Writer.new() -> Writer { Writer { out: [], search: Search.new() } }

// The size of its longest list of bytes or marks.
pub fn Writer.byte_count(self) -> Size { max(@out.size, @search.kept_alone.mark_count()) }

// The size of its longest list of SlotIds.
pub fn Writer.record_count(self) -> Size { max(@search.kept_alone.ids.size, @search.in_doubt.size) }

// Saves the frames' live plans, then each other slot that's needed beyond doubt, and then the rest.
pub fn Writer.make_block(edit self, source: Source) -> Block fails FreezeError {
  spec task = source.task

  proved require task.can_point_at(source.address + source.stack.size)
  claim succeeds == task.can_be_frozen()
  claim if succeeds {
    identical(result.contents.task, task) and identical(result.contents.plans, source.plans)
  }

  @out.clear()
  put_places(edit @out, source)

  @search.start(source)
  @save_live(source)
  prove @has_written(source, 0)
  @save_alone(source, from: 0)
  proof search_is_over(task, @search.found())

  done = @search.kept_alone.ids.size
  @search.widen(source)
  @save_alone(source, from: done)
  proof search_is_over(task, @search.found())

  proof live_is_needed(task, :even_in_doubt)
  spec contents = Contents { task, plans: source.plans, kept_alone: @search.kept_alone.objects() }
  Block.new(copy @out[..], proof_only(contents))
}

// Writes the header, each frame's layout and place, and the hash of those layouts.
fn put_places(edit out: List<u8>, source: Source) {
  spec task = source.task

  proved require out.is_empty()
  claim out == header_bytes(task) + places_bytes(task, source.plans)

  // This is negative if rounding down took the origin out of the stack.
  origin = Int(i128(source.origin) - source.address)
  size = if source.places.last() is some(last) { last.end - origin } else { 0 }
  put_header(edit out, Header {
    room: Room { size, alignment: source.alignment },
    frame_count: source.places.size,
  })

  var previous_end = origin, hash = u32(0)
  for done, place in source.places {
    invariant out
      == header_bytes(task) + range_list(0, done).flat_map(frame => place_bytes(task, frame))
    invariant previous_end == end_before(task, done) - task.address
    invariant hash == hash_of(task, source.plans, done)

    spec before = out
    put_number(edit out, place.layout)
    put_number(edit out, place.start - previous_end)
    prove out == before + place_bytes(task, done)
    previous_end = place.end
    hash = add_to_hash(hash, source.plans[place.layout].fingerprint)
  }

  out.put_le32(hash)
}

fn Writer.save_live(edit self, source: Source) fails FreezeError {
  proved require @search.is_for(source) and @search.scope is :beyond_doubt
  claim if succeeds { @search.found().has_followed(source.task, 0) }
  claim if succeeds { @out == old @out + all_live_bytes(source.task, source.plans) }

  for frame in 0..source.places.size {
    // The block has the live plans of the frames before this one.
    invariant @out
      == old @out
        + range_list(0, frame).flat_map(each => live_bytes(source.task, source.plans, each))
    invariant every owner: Object {
      if owner.frame < frame { @search.found().has_started(source.task, owner) }
    }

    @save_live_of(source, frame)
  }
}

inline fn Writer.save_live_of(edit self, source: Source, frame: Size) fails FreezeError {
  spec task = source.task

  proved require @search.is_for(source)
    and @search.scope is :beyond_doubt
    and frame < source.places.size
  claim if succeeds {
    every owner: Object {
      if owner.frame == frame { @search.found().has_started(task, owner) }
    }
  }

  claim if succeeds { @out == old @out + live_bytes(task, source.plans, frame) }

  plan = source.plan(frame)
  proof live_is_needed(task, :beyond_doubt)
  proof plan_is_used(task, frame, plan.live, none, :beyond_doubt)
  @save(source, frame, 0, plan.live)
  @search.keep_live_by_item(source, frame, plan.live_by_item)
  proof frame_is_started(task, @search.found(), frame, plan.live)
}

// Saving a slot may keep more of them, so the list grows as it's read.
inline fn Writer.save_alone(edit self, source: Source, from: Size) fails FreezeError {
  proved require @search.is_for(source) and @search.found().has_followed(source.task, from)
  proved require @has_written(source, from)
  claim if succeeds {
    @search.found().has_followed(source.task, @search.kept_alone.ids.size)
  }

  claim if succeeds { @has_written(source, @search.kept_alone.ids.size) }

  var done = from
  while done < @search.kept_alone.ids.size {
    decreases @search.kept_alone.mark_count() - done

    // The block is complete up to the slot that's next.
    invariant @has_written(source, done)
    invariant @search.extends(old @search) and @search.found().has_followed(source.task, done)

    id = @search.kept_alone.ids[done]
    spec saved = @search.kept_alone.objects()[..done]
    @save_slot(source, id)
    prove identical(@search.kept_alone.objects()[..done + 1], saved + [id.object()])
    proof one_more_alone(source.task, source.plans, saved, id.object())
    done += 1
  }
}

// Saves a slot by itself, and keeps its length's slot.
inline fn Writer.save_slot(edit self, source: Source, id: SlotId) fails FreezeError {
  spec task = source.task
  spec object = id.object()

  proved require @search.wants(source, id) and @search.found().kept_alone.has(object)
  claim if succeeds { @search.found().has_followed_from(task, object) }
  claim if succeeds { @out == old @out + alone_bytes(task, source.plans, object) }

  put_number(edit @out, id.frame)
  put_number(edit @out, id.slot)
  @search.keep_length_of(source, id)
  slot = source.plan(id.frame).slots[id.slot]
  spec named = @out
  match slot.saving {
    :with_live => panic("a slot in the live plan isn't saved by itself")
    :whole(plan) => {
      proof plan_is_used(task, id.frame, plan, id.slot, @search.scope)
      @save(source, id.frame, 0, plan)
      proof plan_is_followed(task, @search.found(), id.frame, plan, id.slot)
      prove @search.found().has_read(task, object)
    }
    :by_item(items) => @save_items(ItemReader.new(source, id, items.value))
  }

  prove @out == named + slot_bytes(task, object, slot.saving)
  proof unfold alone_bytes(task, source.plans, object)
}

// Saves how many of a slot's items are in use, and then those items.
fn Writer.save_items(edit self, reader: ItemReader) fails FreezeError {
  spec task = reader.source.task
  spec object = reader.id.object()

  proved require @search.wants(reader.source, reader.id)
  claim if succeeds { @search.found().has_read(task, object) }
  claim if succeeds { @out == old @out + items_bytes(task, object, reader.plan) }

  count = reader.count(@search.scope)
  put_number(edit @out, count)
  proof use_stays_inside(task, object)
  if reader.plan.is_plain() {
    proof plain_items_have_no_pointers(task, object, reader.plan)
    start = reader.frame_start() + reader.plan.offset
    @out.extend(reader.source.stack[start..start + count * reader.plan.size])
    proof unfold items_bytes(task, object, reader.plan)
    return
  }

  spec counted = @out
  for item in 0..count {
    invariant @out == counted + first_items_bytes(task, object, reader.plan, item)
    invariant @search.extends(old @search)
    invariant every i in 0..item { @search.found().has_read_item(task, object, i) }

    @save_item(reader, item)
  }

  proof items_are_read(task, @search.found(), object)
  proof unfold items_bytes(task, object, reader.plan)
}

inline fn Writer.save_item(edit self, reader: ItemReader, item: Size) fails FreezeError {
  spec task = reader.source.task
  spec object = reader.id.object()

  proved require @search.wants(reader.source, reader.id)
  proved require item < task.item_count(object)
  claim if succeeds { @search.found().has_read_item(task, object, item) }
  claim if succeeds {
    @out == old @out + item_bytes(task, object, reader.plan, item)
  }

  proof case_is_planned(task, object, reader.plan, item)
  proof item_decides(task, object, item)
  index = reader.case_of(item, @search.scope)
  if reader.plan.tag is not none { put_number(edit @out, index) }
  if reader.plan.cases.get(index) is some(case) {
    proof item_is_used(task, object, item, case.plan, @search.scope)
    @save(reader.source, reader.id.frame, reader.plan.start(item), case.plan)
    proof item_is_followed(task, @search.found(), object, item, case.plan)
  }
}

// Saves the part of a frame that the plan is for, and follows its pointers. The plan's offsets
// count from `base` in the frame.
fn Writer.save(edit self, source: Source, frame: Size, base: Size, plan: Plan) fails FreezeError {
  spec task = source.task

  proved require @search.is_for(source) and frame < source.places.size
  proved require base <= task.layout(frame).size
    and plan.is_disjoint(task.layout(frame).size - base)
  proved require uses_pointers_of(task, frame, base, plan, @search.scope)

  claim if succeeds { @search.found().has_followed_plan(task, frame, base, plan) }
  claim if succeeds { @out == old @out + part_bytes(task, frame, base, plan) }

  start = source.places[frame].start + base
  bytes = source.stack[start..]
  for done, run in plan.runs {
    invariant @out
      == old @out + plan.runs[..done].flat_map(each => run_bytes(task, frame, base, each))

    @out.extend(bytes[run.offset..run.offset + run.size])
  }

  spec with_runs = @out
  for done, field in plan.pointers {
    invariant @out
      == with_runs + plan.pointers[..done].flat_map(each => field_bytes(task, frame, base, each))
    invariant @search.extends(old @search)
    invariant every i in 0..done {
      @search.found().has_dealt_with(task, pointer_in(task, frame, base, plan.pointers[i]))
    }

    prove bytes.load_le64(field.offset) == task.word(frame, base + field.offset)
    target = put_flags(edit @out, bytes.load_le64(field.offset), field.flag_bits)
    @save_pointer(source, start + field.offset, target, field.is_cursor)
    proof unfold field_bytes(task, frame, base, field)
  }
}

inline fn Writer.save_pointer(edit self, source: Source, at: Int, target: u64, is_cursor: Bool)
    fails FreezeError {
  spec task = source.task
  spec pointer = Pointer { target, is_cursor }

  proved require @search.is_for(source) and task.uses(pointer, @search.scope)
  claim fails == (@search.scope is :beyond_doubt and task.is_stray(pointer))
  claim if succeeds { @search.found().has_dealt_with(task, pointer) }
  claim if succeeds { @out == old @out + saved_pointer(task, pointer) }

  proof objects_are_in_stack(source)

  // An address below the stack wraps around, to a distance that's beyond it.
  distance = target -% source.address
  size = u64(source.stack.size)
  if distance <= size and @search.follow(source, Int(distance), is_cursor) {
    put_pointer(edit @out, target - source.origin, is_relative: true)
  } else if distance < size and @search.scope is :beyond_doubt {
    fail :stray_pointer(StrayPointer { stored_at: source.address + u64(at), target })
  } else {
    put_pointer(edit @out, target, is_relative: false)
  }
}
