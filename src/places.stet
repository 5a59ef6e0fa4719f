// Checks where a caller says that a stack and its frames are, and finds the slot at an address.
import ./block { Frame }
import ./freeze_error { FreezeError }
import ./layout { slots_are_few }
import ./plan { FramePlan, layouts_of }
import ./stack_address { is_addressable, is_below_flags, masks_align, plans_give_flag_limit }
import ./task { Object, Task }

// Where a frame is, in bytes from the start of the stack. The stack's slots are numbered through
// all its frames, and this frame's begin at `first_slot`.
pub data Place { layout: Size, start: Size, end: Size, first_slot: Size }

// A frame's position in the stack, and a slot's position in that frame and in the whole stack.
pub data SlotId { frame: Size, slot: Size, number: Size }

// What a stack's frames come to.
pub data Totals { strictest_alignment: Size, slot_count: Size }

// Lists the frames' places, unless the stack or a frame can't be where the caller says.
pub fn place_frames(
  edit places: List<Place>,
  plans: [FramePlan],
  stack: [u8],
  address: u64,
  frames: [Frame],
) -> Totals fails FreezeError {
  spec task = Task { layouts: layouts_of(plans), stack, address, frames }

  claim succeeds == (task.is_well_placed() and task.can_point_at(address + stack.size))
  claim if succeeds { is_placed(task, places, result) }

  if not is_addressable(address, stack.size) { fail :bad_stack_address }
  places.clear()
  var alignment: Size = 1, previous_end = 0, slot_count: Size = 0
  for index, frame in frames {
    invariant places.size == index and every i in 0..index {
      task.is_frame_well_placed(i)
        and is_place_of(task, places, i)
        and places[i].end <= previous_end
        and places[i].first_slot + task.layout(i).slots.size <= slot_count
    }

    invariant slot_count <= previous_end
    invariant previous_end == if index == 0 { 0 } else { places[index - 1].end }

    layout = Int(frame.layout)
    plan = plans.get(layout) else fail :unknown_layout(index)
    prove identical(task.layout(index), plan.layout)
    proof masks_align(frame.address, plan.alignment)
    if frame.address & u64(plan.alignment - 1) != 0 { fail :frame_misaligned(index) }

    // An address below the stack wraps around, to a distance that's beyond it.
    distance = frame.address -% address
    if plan.size > stack.size or distance > u64(stack.size - plan.size) {
      fail :frame_outside_stack(index)
    }

    start = Int(distance)
    if start < previous_end { fail :frame_out_of_order(index) }

    previous_end = start + plan.size
    alignment = max(alignment, plan.alignment)
    places.push(Place { layout, start, end: previous_end, first_slot: slot_count })
    proof slots_are_few(plan.layout, plan.slots.size)
    slot_count += plan.slots.size
  }

  proof plans_give_flag_limit(task, plans, frames, address + stack.size)
  if not is_below_flags(plans, frames, address + u64(stack.size)) { fail :bad_stack_address }
  Totals { strictest_alignment: alignment, slot_count }
}

// What one freeze reads, and the task that this is to a proof.
pub type Source {
  pub readonly plans: [FramePlan],
  pub readonly stack: [u8],
  pub readonly address: u64,
  pub readonly places: [Place],
  pub readonly slot_count: Size,
  pub readonly alignment: Size,
  pub readonly origin: u64,
  pub readonly task: ProofOnly<Task>,
}
  claim identical(@task.layouts, layouts_of(@plans)) and @task.stack == @stack
  claim @task.address == @address and @task.is_well_placed() and @task.origin() == @origin
  claim @task.alignment() == @alignment
  claim are_places_of(@task, @places) and are_numbered_below(@task, @places, @slot_count)

pub inline fn Source.new(
  plans: [FramePlan],
  stack: [u8],
  address: u64,
  frames: [Frame],
  places: [Place],
  totals: Totals,
) -> Source {
  spec task = Task { layouts: layouts_of(plans), stack, address, frames }

  proved require is_placed(task, places, totals)
  claim identical(result.task, task) and identical(result.plans, plans)

  (alignment, slot_count) = (totals.strictest_alignment, totals.slot_count)
  proof masks_align(frames.first()?.address else address, alignment)
  origin = (frames.first()?.address else address) & ~u64(alignment - 1)
  Source { plans, stack, address, places, slot_count, alignment, origin, task: proof_only(task) }
}

pub inline fn Source.plan(self, frame: Size) -> read FramePlan {
  proved require frame < @places.size
  claim identical(result, @plans[@places[frame].layout])
    and identical(result.layout, @task.layout(frame))

  @plans[@places[frame].layout]
}

pub inline fn Source.id_of(self, frame: Size, slot: Size) -> SlotId {
  SlotId { frame, slot, number: @places[frame].first_slot + slot }
}

// Returns the slot that holds the byte at this offset in the stack, unless it's in none.
pub inline fn Source.slot_at(self, offset: Int) -> SlotId? {
  claim if result is some(id) { id.is_in(@task, @places) }
  claim every object: Object {
    (@task.start(object) <= @address + offset < @task.end(object)) == names(result, object)
  }

  proof objects_are_in_stack(self)
  frame = @places.partition_point(place => place.end <= offset)
  place = try @places.get(frame)
  slot = try @plans[place.layout].slot_at(offset - place.start)
  SlotId { frame, slot, number: place.first_slot + slot }
}

// ## For claims

// The task has been checked, and these are its frames' places.
pub spec fn is_placed(task: Task, places: [Place], totals: Totals) -> Bool {
  task.is_well_placed()
    and are_places_of(task, places)
    and are_numbered_below(task, places, totals.slot_count)
    and totals.strictest_alignment == task.alignment()
    and totals.strictest_alignment.is_power_of_two()
}

pub spec fn are_places_of(task: Task, places: [Place]) -> Bool {
  places.size == task.frames.size and every i in 0..places.size { is_place_of(task, places, i) }
}

spec fn is_place_of(task: Task, places: [Place], frame: Int) -> Bool {
  places.get(frame) is some(place)
    and task.frames.get(frame) is some(found)
    and place.layout == Int(found.layout)
    and place.start == task.frame_start(frame) - task.address
    and place.end == task.frame_end(frame) - task.address
    and every i in 0..frame {
      places[i].first_slot + task.layout(i).slots.size <= place.first_slot
    }
}

pub spec fn SlotId.object(self) -> Object { Object { frame: @frame, slot: @slot } }

pub spec fn SlotId.is_in(self, task: Task, places: [Place]) -> Bool {
  places.get(@frame) is some(place)
    and @slot < task.layout(@frame).slots.size
    and @number == place.first_slot + @slot
}

pub spec fn objects_of(ids: [SlotId]) -> List<Object> { ids.map(id => id.object()) }

pub spec fn names(id: SlotId?, object: Object) -> Bool {
  id is some(found) and found.object() == object
}

pub spec fn are_numbered_below(task: Task, places: [Place], count: Int) -> Bool {
  every i, place in places { place.first_slot + task.layout(i).slots.size <= count }
}

pub proof fn objects_are_in_stack(source: Source) {
  claim every object: Object {
    if source.task.start(object) < source.task.end(object) {
      0 <= object.frame < source.places.size
        and source.address + source.places[object.frame].start <= source.task.start(object)
        and source.task.end(object)
          <= source.address + source.places[object.frame].end
          <= source.address + source.stack.size
    }
  }
}
