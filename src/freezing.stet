// Turns a stack into a block, in one pass over what's kept.
import ./block { Block, Frame, Header, Room, add_to_hash, is_addressable, put_header }
import ./coding { put_number, put_pointer }
import ./plan { FramePlan, Plan }

// A case's number is a frame's position in the caller's list.
pub type FreezeError =
  | bad_stack_address
  | unknown_layout(Size)
  | frame_misaligned(Size)
  | frame_outside_stack(Size)
  | frame_out_of_order(Size)
  | stray_pointer(StrayPointer)

// A pointer that leads into the stack but not to a slot, and the address that it's stored at.
pub data StrayPointer { stored_at: u64, target: u64 }

FreezeError is Shown {
  fn text(self) -> Text {
    match self {
      :bad_stack_address => "the stack is at address 0, or reaches the end of the address space"
      :unknown_layout(frame) => "frame {frame} has a layout that wasn't added to this freezer"
      :frame_misaligned(frame) => "frame {frame} isn't aligned as its layout asks"
      :frame_outside_stack(frame) => "frame {frame} isn't wholly inside the stack"
      :frame_out_of_order(frame) => "frame {frame} starts below the end of the one before it"
      :stray_pointer(stray) =>
        "the pointer at 0x{stray.stored_at.hex(1)} leads to 0x{stray.target.hex(1)}, in no slot"
    }
  }
}

// Where a frame is, in bytes from the start of the stack. The stack's slots are numbered through
// all its frames, and this frame's begin at `first_slot`.
data Place { layout: Size, start: Size, end: Size, first_slot: Size }

// A frame's position in the stack, and a slot's position in that frame and in the whole stack.
data SlotId { frame: Size, slot: Size, number: Size }

// What one freeze reads.
data Source { plans: [FramePlan], stack: [u8], address: u64, origin: u64 }

// Memory that's reused by each freeze, so that the block is its only allocation.
pub type Workspace {
  out: List<u8> = [],
  places: List<Place> = [],
  // The slots that aren't live but that a pointer leads to, in the order that they were found.
  reached: List<SlotId> = [],
  // By a slot's number, whether it's in `reached`.
  is_reached: List<Bool> = [],
  // The slots on both sides of each cursor that's where two slots touch.
  candidates: List<SlotId> = [],
  // False once all that's left to save is what the candidates lead to.
  is_certain: Bool = true,
}

pub fn Workspace.new() -> Workspace { Workspace {} }

pub fn Workspace.freeze(
  edit self,
  plans: [FramePlan],
  stack: [u8],
  address: u64,
  frames: [Frame],
) -> Block fails FreezeError {
  if not is_addressable(address, stack.size) { fail :bad_stack_address }
  @reset()
  alignment = @place_frames(plans, stack.size, address, frames)
  origin = (frames.first()?.address else address) & ~u64(alignment - 1)
  source = Source { plans, stack, address, origin }

  @put_places(source, alignment)
  for frame in 0..frames.size { @save(source, frame, plans[@places[frame].layout].live) }
  @save_reached(source, from: 0)
  @save_candidates(source)
  Block { bytes: copy @out[..] }
}

// This comes first and not last, so that a freeze that was refused leaves nothing for the next.
fn Workspace.reset(edit self) {
  for id in @reached { @is_reached[id.number] = false }
  @reached.clear()
  @candidates.clear()
  @is_certain = true
  @places.clear()
  @out.clear()
}

// Checks where the caller says that the frames are, and returns their strictest alignment.
fn Workspace.place_frames(
  edit self,
  plans: [FramePlan],
  stack_size: Size,
  address: u64,
  frames: [Frame],
) -> Size fails FreezeError {
  var alignment: Size = 1, previous_end = 0, slot_count: Size = 0
  for index, frame in frames {
    layout = Int(frame.layout)
    plan = plans.get(layout) else fail :unknown_layout(index)
    if frame.address & u64(plan.alignment - 1) != 0 { fail :frame_misaligned(index) }
    start = i128(frame.address) - address
    if not 0 <= start <= stack_size - plan.size { fail :frame_outside_stack(index) }
    if start < previous_end { fail :frame_out_of_order(index) }

    previous_end = Int(start) + plan.size
    alignment = max(alignment, plan.alignment)
    @places.push(Place { layout, start: Int(start), end: previous_end, first_slot: slot_count })
    slot_count += plan.slots.size
  }

  @is_reached.grow_to(slot_count, false)
  alignment
}

fn Workspace.put_places(edit self, source: Source, alignment: Size) {
  // This is negative if rounding down took the origin out of the stack.
  origin = Int(i128(source.origin) - source.address)
  size = if @places.last() is some(last) { last.end - origin } else { 0 }
  put_header(edit @out, Header { room: Room { size, alignment }, frame_count: @places.size })

  var previous_end = origin, hash = u32(0)
  for place in @places {
    put_number(edit @out, place.layout)
    put_number(edit @out, place.start - previous_end)
    previous_end = place.end
    hash = add_to_hash(hash, source.plans[place.layout].fingerprint)
  }

  @out.put_le32(hash)
}

// Saving a slot may reach more of them, so the list grows as it's read.
fn Workspace.save_reached(edit self, source: Source, from: Size) fails FreezeError {
  var done = from
  while done < @reached.size {
    id = @reached[done]
    put_number(edit @out, id.frame)
    put_number(edit @out, id.slot)
    @save(source, id.frame, source.plans[@places[id.frame].layout].reached_plan(id.slot))
    done += 1
  }
}

// A cursor between two slots belongs to only one of them. The other may be dead and full of stale
// pointers, which mustn't get a sound stack refused. So these are saved last, and leniently.
fn Workspace.save_candidates(edit self, source: Source) fails FreezeError {
  done = @reached.size
  @is_certain = false
  while @candidates.pop() is some(id) { @keep(source.plans, id) }
  @save_reached(source, from: done)
}

fn Workspace.save(edit self, source: Source, frame: Size, plan: Plan) fails FreezeError {
  start = @places[frame].start
  bytes = source.stack[start..]
  for run in plan.runs { @out.extend(bytes[run.offset..run.offset + run.size]) }

  for field in plan.pointers {
    target = bytes.load_le64(field.offset)

    // An address below the stack wraps around, to a distance that's beyond it.
    distance = target -% source.address
    size = u64(source.stack.size)
    if distance <= size and @follow(source.plans, Int(distance), field.is_cursor) {
      put_pointer(edit @out, target - source.origin, true)
    } else if distance < size and @is_certain {
      stored_at = source.address + u64(start + field.offset)
      fail :stray_pointer(StrayPointer { stored_at, target })
    } else {
      put_pointer(edit @out, target, false)
    }
  }
}

// Keeps what a pointer to this offset in the stack leads to. Returns false if that's no slot.
fn Workspace.follow(edit self, plans: [FramePlan], offset: Int, is_cursor: Bool) -> Bool {
  here = @slot_at(plans, offset)
  before = if is_cursor { @slot_at(plans, offset - 1) } else { none }
  if here is some(upper) and before is some(lower) and lower != upper and @is_certain {
    @candidates.extend([lower, upper])
    return true
  }

  if here is some(id) { @keep(plans, id) }
  if before is some(id) { @keep(plans, id) }
  here is not none or before is not none
}

fn Workspace.keep(edit self, plans: [FramePlan], id: SlotId) {
  is_live = plans[@places[id.frame].layout].slots[id.slot].if_reached is none
  if is_live or @is_reached[id.number] { return }
  @is_reached[id.number] = true
  @reached.push(id)
}

inline fn Workspace.slot_at(self, plans: [FramePlan], offset: Int) -> SlotId? {
  frame = @places.partition_point(place => place.end <= offset)
  place = try @places.get(frame)
  slot = try plans[place.layout].slot_at(offset - place.start)
  SlotId { frame, slot, number: place.first_slot + slot }
}
