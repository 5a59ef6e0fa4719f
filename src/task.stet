// The spec's words, for claims to use. They're about layouts as they were declared, and share no
// code with freezing or thawing. Nothing here is ever run.
part proofs/task, proofs/in_use, proofs/twins

import ./block { Frame }
import ./layout {
  Layout, Slot, address_in, address_limit, end_of, fits, flags_in, has_sound_lengths, is_in_order,
  length_slot_of,
}

// A task at a waiting point: its stack, where that is, its frames, and the layouts that they name.
pub spec data Task { layouts: List<Layout>, stack: List<u8>, address: Int, frames: List<Frame> }

// A frame's position in the task's list, and a slot's position in that frame's layout.
pub spec data Object { frame: Int, slot: Int }

// The address that a field which is declared as a pointer or a cursor holds, without its flags.
pub spec data Pointer { target: Int, is_cursor: Bool }

// ## Where things are
// A frame that the task doesn't have has no slots, and an object that it doesn't have has no bytes.

pub spec fn Task.layout(self, frame: Int) -> Layout {
  if @frames.get(frame) is some(found) and @layouts.get(Int(found.layout)) is some(layout) {
    layout
  } else {
    Layout { size: 0, slots: [], alignment: 1 }
  }
}

pub spec fn Task.has(self, object: Object) -> Bool {
  0 <= object.slot < @layout(object.frame).slots.size
}

pub spec fn Task.slot(self, object: Object) -> Slot {
  @layout(object.frame).slots.get(object.slot)
    else Slot { offset: 0, size: 0, count: 0, is_live: false }
}

pub spec fn Task.frame_start(self, frame: Int) -> Int {
  if @frames.get(frame) is some(found) { Int(found.address) } else { @address }
}

pub spec fn Task.frame_end(self, frame: Int) -> Int { @frame_start(frame) + @layout(frame).size }

pub spec fn Task.start(self, object: Object) -> Int {
  @frame_start(object.frame) + @slot(object).offset
}

pub spec fn Task.end(self, object: Object) -> Int {
  @frame_start(object.frame) + end_of(@slot(object))
}

// The byte, or the 64 bits, `at` this distance from the start of a frame.
pub spec fn Task.byte(self, frame: Int, at: Int) -> u8? {
  @stack.get(@frame_start(frame) - @address + at)
}

pub spec fn Task.word(self, frame: Int, at: Int) -> u64 {
  index = @frame_start(frame) - @address + at
  if 0 <= index <= @stack.size - 8 { @stack.load_le64(index) } else { 0 }
}

// The two parts of an object's pointer that's `at` this distance from the start of its frame.
pub spec fn Task.target(self, owner: Object, at: Int) -> Int {
  address_in(@word(owner.frame, at), @slot(owner).flag_bits)
}

pub spec fn Task.flags(self, owner: Object, at: Int) -> Int {
  flags_in(@word(owner.frame, at), @slot(owner).flag_bits)
}

// The stack avoids both ends of the address space, and its frames are known, aligned, inside it,
// and in order.
pub spec fn Task.is_well_placed(self) -> Bool {
  0 < @address
    and @address + @stack.size < 1 << 64
    and every frame in 0..@frames.size { @is_frame_well_placed(frame) }
}

pub spec fn Task.is_frame_well_placed(self, frame: Int) -> Bool {
  @frames.get(frame) is some(found)
    and 0 <= Int(found.layout) < @layouts.size
    and @layout(frame).alignment > 0
    and @frame_start(frame) % @layout(frame).alignment == 0
    and @address <= @frame_start(frame)
    and @frame_end(frame) <= @address + @stack.size
    and every earlier in 0..frame { @frame_end(earlier) <= @frame_start(frame) }
}

// Every slot's pointers can hold this address, whether or not the slot has any, or is needed.
pub spec fn Task.can_point_at(self, address: Int) -> Bool {
  every object: Object { address < address_limit(@slot(object).flag_bits) }
}

// ## The room that the frames need

// The strictest alignment of any frame.
pub spec fn Task.alignment(self) -> Int { @alignment_of_first(@frames.size) }

pub spec fn Task.alignment_of_first(self, count: Int) -> Int {
  claim result >= 1

  if count <= 0 {
    1
  } else {
    max(@alignment_of_first(count - 1), @layout(count - 1).alignment)
  }
}

pub spec fn Task.origin(self) -> Int { @frame_start(0) - @frame_start(0) % @alignment() }

pub spec fn Task.room_size(self) -> Int {
  if @frames.is_empty() { 0 } else { @frame_end(@frames.size - 1) - @origin() }
}

// Whether the frames can be restored into this many bytes at this address.
pub spec fn Task.fits_in(self, size: Int, address: Int) -> Bool {
  0 < address and address + size < 1 << 64 and address % @alignment() == 0 and size >= @room_size()
}

// ## What's in use

// The length or the tag that's `at` this distance from the start of a frame.
pub spec fn Task.number(self, frame: Int, at: Int, width: Size) -> Int {
  opaque

  claim result >= 0

  index = @frame_start(frame) - @address + at
  if 0 <= index <= @stack.size - width { little_endian(@stack[index..index + width]) } else { 0 }
}

pub spec fn Task.length(self, object: Object) -> Int {
  length = @slot(object).length else return @slot(object).count
  @number(object.frame, length.offset, length.width)
}

// How many items, from the first, are in use. None are if the length is too large.
pub spec fn Task.item_count(self, object: Object) -> Int {
  if @length(object) <= @slot(object).count { @length(object) } else { 0 }
}

pub spec fn Task.tag(self, object: Object, item: Int) -> Int {
  tag = @slot(object).tag else return 0
  @number(object.frame, @slot(object).item_start(item) + tag.offset, tag.width)
}

// Its length is too large, or an item within that has an unknown tag.
pub spec fn Task.is_faulty(self, object: Object) -> Bool {
  opaque
  @length(object) > @slot(object).count
    or any item in 0..@item_count(object) { not @slot(object).has_case(@tag(object, item)) }
}

// What an object makes of the byte that's `at` this distance from the start of its frame.
pub spec fn Task.is_in_use(self, object: Object, at: Int) -> Bool {
  opaque
  slot = @slot(object)
  any item in 0..@item_count(object) {
    slot.item_uses(@tag(object, item), at - slot.item_start(item))
  }
}

// A pointer in use starts there. `Slot.declares_pointer` says how this differs from a slot's view.
pub spec fn Task.has_pointer(self, object: Object, at: Int, is_cursor: Bool) -> Bool {
  opaque
  slot = @slot(object)
  any item in 0..@item_count(object) {
    slot.item_has_pointer(@tag(object, item), at - slot.item_start(item), is_cursor)
  }
}

// The byte is in use, and isn't part of a pointer.
pub spec fn Task.has_plain_byte(self, object: Object, at: Int) -> Bool {
  @is_in_use(object, at) and every start in at - 7..=at {
    not @has_pointer(object, start, is_cursor: false)
      and not @has_pointer(object, start, is_cursor: true)
  }
}

// ## What's needed

// One of the owner's pointers in use, wherever it is, has this value.
pub spec fn Task.stores_pointer(self, owner: Object, pointer: Pointer) -> Bool {
  any at: Int {
    @has_pointer(owner, at, pointer.is_cursor) and @target(owner, at) == pointer.target
  }
}

pub spec fn Task.points_to(self, pointer: Pointer, object: Object) -> Bool {
  @start(object) < @end(object)
    and @start(object) <= pointer.target
    and (pointer.target < @end(object) or (pointer.is_cursor and pointer.target == @end(object)))
}

pub spec fn Task.points_to_any(self, pointer: Pointer) -> Bool {
  any object: Object { @points_to(pointer, object) }
}

// A cursor that's where two objects touch belongs to only one of them, and nothing says which. So
// it leads to both, but leaves them in doubt. A scope says whether such a cursor is followed.
pub type Scope = beyond_doubt | even_in_doubt

pub spec fn Task.leads_to(self, pointer: Pointer, object: Object, scope: Scope) -> Bool {
  @points_to(pointer, object)
    and (scope is :even_in_doubt
      or every other: Object { other == object or not @points_to(pointer, other) })
}

spec data Chain { objects: List<Object> }

// Whether the object is live, or a chain of pointers and lengths, however long, leads to it from a
// live one.
pub spec fn Task.needs(self, object: Object, scope: Scope) -> Bool {
  opaque
  any chain: Chain { @is_chain_to(chain, object, scope) }
}

spec fn Task.is_chain_to(self, chain: Chain, end: Object, scope: Scope) -> Bool {
  objects = chain.objects
  objects.size > 0
    and @slot(objects[0]).is_live
    and objects[objects.size - 1] == end
    and every i in 1..objects.size { @links(objects[i - 1], objects[i], scope) }
}

// The object that holds this one's length, or if it has none, itself.
pub spec fn Task.length_slot(self, object: Object) -> Object {
  Object { ..object, slot: length_slot_of(@layout(object.frame), object.slot) }
}

// They're one object, or an array and its length's slot, or arrays whose lengths are in one slot.
pub spec fn Task.goes_with(self, a: Object, b: Object) -> Bool {
  @length_slot(a) == @length_slot(b)
}

// A pointer reaches what it leads to, and all that goes with that.
pub spec fn Task.reaches(self, pointer: Pointer, object: Object, scope: Scope) -> Bool {
  any target: Object {
    @leads_to(pointer, target, scope) and @goes_with(target, object)
  }
}

// An array keeps its length's slot, but only a pointer keeps an array.
pub spec fn Task.links(self, owner: Object, object: Object, scope: Scope) -> Bool {
  object == @length_slot(owner) or any pointer: Pointer {
    @stores_pointer(owner, pointer) and @reaches(pointer, object, scope)
  }
}

pub spec fn Task.uses(self, pointer: Pointer, scope: Scope) -> Bool {
  any owner: Object { @needs(owner, scope) and @stores_pointer(owner, pointer) }
}

// It leads into the stack, but to no object.
pub spec fn Task.is_stray(self, pointer: Pointer) -> Bool {
  @address <= pointer.target < @address + @stack.size and not @points_to_any(pointer)
}

pub spec fn Task.can_be_frozen(self) -> Bool {
  @is_well_placed()
    and @can_point_at(@address + @stack.size)
    and (every pointer: Pointer { not (@uses(pointer, :beyond_doubt) and @is_stray(pointer)) })
    and every object: Object { not (@needs(object, :beyond_doubt) and @is_faulty(object)) }
}

// The tasks differ only in bytes that neither has in use in an object that it needs.
pub spec fn Task.is_twin_of(self, other: Task) -> Bool {
  identical(Task { ..self, stack: other.stack }, other)
    and @stack.size == other.stack.size
    and every object: Object {
      every at: Int {
        if (@needs(object, :even_in_doubt) and @is_in_use(object, at))
            or (other.needs(object, :even_in_doubt) and other.is_in_use(object, at)) {
          @byte(object.frame, at) == other.byte(object.frame, at)
        }
      }
    }
}

// The tasks differ only in such bytes, and in their pointers' flags.
pub spec fn Task.matches_but_for_flags(self, other: Task) -> Bool {
  identical(Task { ..self, stack: other.stack }, other)
    and @stack.size == other.stack.size
    and every object: Object {
      (if @needs(object, :even_in_doubt) { @shares_values_with(other, object) })
        and if other.needs(object, :even_in_doubt) { other.shares_values_with(self, object) }
    }
}

// The other task has the same plain bytes and addresses, where this one's object has them in use.
pub spec fn Task.shares_values_with(self, other: Task, object: Object) -> Bool {
  every at: Int {
    (if @has_plain_byte(object, at) { @byte(object.frame, at) == other.byte(object.frame, at) })
      and every is_cursor: Bool {
        if @has_pointer(object, at, is_cursor) { @target(object, at) == other.target(object, at) }
      }
  }
}

// ## What a move promises

// Where a pointer leads once the frames' origin is at this address.
pub spec fn Task.moved_target(self, pointer: Pointer, origin: Int) -> Int {
  if @points_to_any(pointer) { pointer.target - @origin() + origin } else { pointer.target }
}

// The same frames are as far apart as they were, and as near to the start of the stack as the
// strictest alignment allows.
pub spec fn Task.has_frames_of(self, earlier: Task) -> Bool {
  identical(@layouts, earlier.layouts)
    and @frames.size == earlier.frames.size
    and every i, frame in @frames {
      frame.layout == earlier.frames[i].layout
        and frame.address - @address == earlier.frame_start(i) - earlier.origin()
    }
}

// Each of the object's bytes in use that isn't part of a pointer is as it was, whatever it looks
// like.
pub spec fn Task.has_values_of(self, earlier: Task, object: Object) -> Bool {
  every at: Int {
    if earlier.has_plain_byte(object, at) {
      @byte(object.frame, at) == earlier.byte(object.frame, at)
    }
  }
}

// Each of the object's pointers in use leads to the same byte of the same object, or if it led to
// none, has the address that it had. Either way, it has the flags that it had.
pub spec fn Task.has_pointers_of(self, earlier: Task, owner: Object) -> Bool {
  every at: Int {
    every is_cursor: Bool {
      if earlier.has_pointer(owner, at, is_cursor) {
        @has_repaired(
          earlier,
          Pointer { target: earlier.target(owner, at), is_cursor },
          @target(owner, at),
        ) and @flags(owner, at) == earlier.flags(owner, at)
      }
    }
  }
}

pub spec fn Task.has_repaired(self, earlier: Task, pointer: Pointer, now: Int) -> Bool {
  (earlier.points_to_any(pointer) or now == pointer.target) and every object: Object {
    if earlier.points_to(pointer, object) {
      now - @start(object) == pointer.target - earlier.start(object)
    }
  }
}

// This task is the earlier one, moved into memory that held `overwritten`.
pub spec fn Task.is_move_of(self, earlier: Task, overwritten: [u8]) -> Bool {
  @has_frames_of(earlier)
    and @is_well_placed()
    and (every object: Object {
      if earlier.needs(object, :even_in_doubt) {
        @has_values_of(earlier, object) and @has_pointers_of(earlier, object)
      }
    })
    and @stack.size == overwritten.size
    and every i, byte in @stack {
      byte == overwritten[i] or any object: Object {
        earlier.needs(object, :even_in_doubt)
          and @start(object) <= @address + i < @end(object)
          and earlier.is_in_use(object, @address + i - @frame_start(object.frame))
      }
    }
}
