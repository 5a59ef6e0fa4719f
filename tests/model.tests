// A slow, plain version of moving a stack, written from the spec. It works on whole addresses, one
// byte at a time, and shares no code with the package.
import stackfreeze { FreezeError, Layout, LongLength, StrayPointer, UnknownTag }

pub data PlacedFrame { layout: Layout, address: u64 }

// A task's stack before it's frozen.
pub data Task { address: u64, stack: List<u8>, frames: List<PlacedFrame> }

pub data Object {
  start: u64,
  end: u64,
  is_live: Bool,
  length_at: u64? = none,
  // The addresses of its bytes that are in use, and its pointers that are.
  used: List<u64> = [],
  fields: List<Field> = [],
  // How many items had their tags read, and the addresses of the bytes of those that have no case.
  tag_count: Int = 0,
  unknown_tags: List<u64> = [],
  // What's wrong with its length or its tags.
  faults: List<FreezeError> = [],
}

pub data Field { address: u64, is_cursor: Bool, flag_bits: Int }

pub fn Task.objects(self) -> List<Object> {
  var objects = List<Object>()
  for frame, placed in @frames {
    for slot in 0..placed.layout.slots.size { objects.push(@object(frame, slot)) }
  }

  objects
}

fn addresses(start: u64, size: Int) -> List<u64> { List.filled_by(size, i => start + u64(i)) }

fn Task.number(self, address: u64, width: Int) -> u64 {
  var value = u64(0)
  for i in 0..width { value |= u64(@stack[Int(address - @address) + i]) << (8 * i) }
  value
}

fn Task.object(self, frame: Size, index: Size) -> Object {
  (frame_address, slot) = (@frames[frame].address, @frames[frame].layout.slots[index])
  start = frame_address + u64(slot.offset)
  var object = Object { start, end: start + u64(slot.count * slot.size), is_live: slot.is_live }
  var count = slot.count
  if slot.length is some(length) {
    object.length_at = frame_address + u64(length.offset)
    value = @number(frame_address + u64(length.offset), length.width)
    if value > u64(slot.count) {
      object.faults.push(:length_too_large(LongLength { frame, slot: index, value }))
      return object
    }

    count = Int(value)
  }

  for item in 0..count {
    at = start + u64(item * slot.size)
    if slot.tag is some(tag) {
      tag_bytes = addresses(at + u64(tag.offset), tag.width)
      value = @number(tag_bytes[0], tag.width)
      object.tag_count += 1
      if tag.cases.first_where(case => case.value == value) is some(case) {
        object.add_item(at, case.size, case.pointers, case.cursors, slot.flag_bits)
        object.used.extend(tag_bytes.filter(byte => byte >= at + u64(case.size)))
      } else {
        object.unknown_tags.extend(tag_bytes)
        object.faults.push(:unknown_tag(UnknownTag { frame, slot: index, item, value }))
      }
    } else {
      object.add_item(at, slot.size, slot.pointers, slot.cursors, slot.flag_bits)
    }
  }

  object
}

fn Object.add_item(
  edit self,
  at: u64,
  size: Int,
  pointers: [Size],
  cursors: [Size],
  flag_bits: Int,
) {
  @used.extend(addresses(at, size))
  for offset in pointers + cursors {
    @fields.push(Field { address: at + u64(offset), is_cursor: cursors.has(offset), flag_bits })
  }
}

fn Object.holds_length_of(self, array: Object) -> Bool {
  array.length_at is some(address) and @start <= address < @end
}

// A word with the field's flag bits cleared.
pub fn Field.address_in(self, word: u64) -> u64 { (word <<% @flag_bits) >> @flag_bits }

fn Task.word(self, field: Field) -> u64 { @stack.load_le64(Int(field.address - @address)) }

pub fn Task.target(self, field: Field) -> u64 { field.address_in(@word(field)) }

fn Task.leads_to(self, field: Field, object: Object) -> Bool {
  target = @target(field)
  object.start <= target < object.end or (field.is_cursor and target == object.end)
}

// The live objects, the lengths of the live arrays, and all that their pointers keep. With
// `beyond_doubt`, a pointer that could belong to two objects isn't followed.
pub fn Task.needed(self, beyond_doubt: Bool = false) -> List<Object> {
  objects = @objects()
  live = objects.filter(object => object.is_live)
  var needed =
    objects.filter(object => object.is_live or live.any(array => object.holds_length_of(array)))
  loop {
    size_before = needed.size
    for field in needed.flat_map(object => object.fields) {
      targets = objects.filter(object => @leads_to(field, object))
      if beyond_doubt and targets.size > 1 { continue }
      for target in targets {
        // A pointer to an array, or to its length's slot, keeps that slot and all its arrays.
        holder = objects.first_where(object => object.holds_length_of(target)) else target
        needed.push_unique(holder)
        for object in objects {
          if holder.holds_length_of(object) { needed.push_unique(object) }
        }
      }
    }

    if needed.size == size_before { return needed }
  }
}

// The most flag bits that any slot of any of its frames has.
pub fn Task.flag_bits(self) -> Int {
  @frames.flat_map(frame => frame.layout.slots).map(slot => slot.flag_bits).max() else 0
}

// Whether the address just past this many bytes at this address stays out of all its flag bits.
pub fn Task.can_run_at(self, address: u64, size: Int) -> Bool {
  (address + u64(size)).bit_width() + @flag_bits() <= 64
}

// Every reason to refuse the freeze: too high a stack, or else a pointer in use that leads into the
// stack but to no object, too large a length, or an unknown tag.
pub fn Task.refusals(self) -> List<FreezeError> {
  if not @can_run_at(@address, @stack.size) { return [:bad_stack_address] }
  objects = @objects()
  judged = @needed(beyond_doubt: true)
  var refusals = judged.flat_map(object => object.faults)
  for field in judged.flat_map(object => object.fields) {
    target = @target(field)
    is_inside = @address <= target < @address + u64(@stack.size)
    if is_inside and not objects.any(object => @leads_to(field, object)) {
      refusals.push(:stray_pointer(StrayPointer { stored_at: field.address, target }))
    }
  }

  refusals
}

// What the memory at `address` should hold once every frame has moved by `shift`.
pub fn Task.moved(self, take memory: List<u8>, address: u64, shift: i128) -> List<u8> {
  objects = @objects()
  for object in @needed() {
    for byte in object.used {
      memory[Int(i128(byte) + shift - address)] = @stack[Int(byte - @address)]
    }

    for field in object.fields {
      if objects.any(other => @leads_to(field, other)) {
        moved_target = u64(i128(@target(field)) + shift)
        flags = @word(field) ^ @target(field)
        memory.store_le64(Int(i128(field.address) + shift - address), flags | moved_target)
      }
    }
  }

  memory
}
