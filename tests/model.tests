// A slow, plain version of moving a stack, written from the spec. It works on whole addresses, one
// byte at a time, and shares no code with the package.
import stackfreeze { Layout, Slot }

pub data PlacedFrame { layout: Layout, address: u64 }

// A task's stack before it's frozen.
pub data Task { address: u64, stack: List<u8>, frames: List<PlacedFrame> }

pub data Object { start: u64, end: u64, is_live: Bool, fields: List<Field> }
pub data Field { address: u64, is_cursor: Bool }

pub fn Task.objects(self) -> List<Object> {
  @frames.flat_map(frame => frame.layout.slots.map(slot => object_of(slot, frame.address)))
}

fn object_of(slot: Slot, frame_address: u64) -> Object {
  start = frame_address + u64(slot.offset)
  var fields = List<Field>()
  for item in 0..slot.count {
    for offset in slot.pointers + slot.cursors {
      address = start + u64(item * slot.size + offset)
      fields.push(Field { address, is_cursor: slot.cursors.has(offset) })
    }
  }

  Object { start, end: start + u64(slot.count * slot.size), is_live: slot.is_live, fields }
}

fn Task.target(self, field: Field) -> u64 { @stack.load_le64(Int(field.address - @address)) }

fn Task.leads_to(self, field: Field, object: Object) -> Bool {
  target = @target(field)
  object.start <= target < object.end or (field.is_cursor and target == object.end)
}

// The live objects, and all that they lead to. With `only_certain`, a pointer that could belong to
// two objects isn't followed.
pub fn Task.needed(self, only_certain: Bool = false) -> List<Object> {
  objects = @objects()
  var needed = objects.filter(object => object.is_live)
  loop {
    size_before = needed.size
    for field in needed.flat_map(object => object.fields) {
      targets = objects.filter(object => @leads_to(field, object))
      if only_certain and targets.size > 1 { continue }
      for target in targets { needed.push_unique(target) }
    }

    if needed.size == size_before { return needed }
  }
}

// The addresses of the pointers in use that lead into the stack, but to no object.
pub fn Task.strays(self) -> List<u64> {
  objects = @objects()
  @needed(only_certain: true)
    .flat_map(object => object.fields)
    .filter(field => @address <= @target(field) < @address + u64(@stack.size))
    .filter(field => not objects.any(object => @leads_to(field, object)))
    .map(field => field.address)
}

// What the memory at `address` should hold once every frame has moved by `shift`.
pub fn Task.moved(self, take memory: List<u8>, address: u64, shift: i128) -> List<u8> {
  objects = @objects()
  for object in @needed() {
    for byte in object.start..object.end {
      memory[Int(i128(byte) + shift - address)] = @stack[Int(byte - @address)]
    }

    for field in object.fields {
      if objects.any(other => @leads_to(field, other)) {
        moved_target = u64(i128(@target(field)) + shift)
        memory.store_le64(Int(i128(field.address) + shift - address), moved_target)
      }
    }
  }

  memory
}
