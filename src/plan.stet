// A layout, worked out once into the steps that each freeze and thaw will follow.
import fnv
import ./layout { BadLayout, Layout, Slot, check, pointer_size }

// Bytes that hold no pointer, and are copied as they are.
pub data Run { offset: Size, size: Size }

pub data Field { offset: Size, is_cursor: Bool }

// What to save of one or more slots. Its offsets count from the start of the frame.
pub data Plan { runs: List<Run> = [], pointers: List<Field> = [] }

// A slot that isn't live has a plan of its own, for when a pointer reaches it.
pub data PlannedSlot { start: Size, end: Size, if_reached: Plan? }

pub data FramePlan {
  size: Size,
  alignment: Size,
  // All the live slots together, so that neighbors are copied as one run.
  live: Plan,
  // In order of offset.
  slots: List<PlannedSlot>,
  // The frame is cut into cells of 2^cell_shift bytes. For each, the first slot that ends after the
  // cell's start, which is where a search begins.
  first_slots: List<u32>,
  cell_shift: Int,
  // A hash of the layout.
  fingerprint: u64,
}

pub fn FramePlan.new(layout: Layout) -> FramePlan fails BadLayout {
  check(layout)

  in_order = layout.slots.sorted_by(slot => slot.offset)
  var live = Plan {}, slots = List<PlannedSlot>()
  for slot in in_order {
    if slot.is_live { live.add_slot(slot) }
    if_reached = if slot.is_live { none } else { some(Plan.of(slot)) }
    slots.push(PlannedSlot { start: slot.offset, end: slot.end(), if_reached })
  }

  fingerprint = fnv.hash_64("{layout.size} {layout.alignment} {in_order}")
  cell_shift = cell_shift_for(layout.size, slots.size)
  first_slots = List.filled_by(
    (layout.size >> cell_shift) + 1,
    cell => u32(slots.partition_point(slot => slot.end <= cell << cell_shift)),
  )
  FramePlan {
    size: layout.size,
    alignment: layout.alignment,
    live,
    slots,
    first_slots,
    cell_shift,
    fingerprint,
  }
}

// A cell is a word, unless that would make the table far larger than the list of slots.
fn cell_shift_for(frame_size: Size, slot_count: Size) -> Int {
  max(3, u64(frame_size / (32 * (slot_count + 1))).bit_width())
}

// Returns the index of the slot that holds a byte, unless the byte is in none.
pub inline fn FramePlan.slot_at(self, offset: Int) -> Size? {
  claim if result is some(found) { @slots[found].start <= offset < @slots[found].end }

  var index = Int(try @first_slots.get(offset >> @cell_shift))
  while index < @slots.size and @slots[index].end <= offset { index += 1 }
  if index < @slots.size and @slots[index].start <= offset { index } else { none }
}

pub fn FramePlan.reached_plan(self, slot: Size) -> read Plan {
  @slots[slot].if_reached else panic("only a slot that isn't live is saved by itself")
}

fn Plan.of(slot: Slot) -> Plan {
  var plan = Plan {}
  plan.add_slot(slot)
  plan
}

// The slot has to come after those that were added before.
fn Plan.add_slot(edit self, slot: Slot) {
  var start = slot.offset
  var fields = slot.pointers.map(offset => Field { offset, is_cursor: false })
  fields.append(slot.cursors.map(offset => Field { offset, is_cursor: true }))
  fields.sort_by(field => field.offset)

  // A large array of plain data shouldn't cost a step for each item.
  if not fields.is_empty() {
    for item in slot.offset..slot.end() by slot.size {
      for field in fields {
        offset = item + field.offset
        @add_run(start, offset)
        @pointers.push(Field { ..field, offset })
        start = offset + pointer_size
      }
    }
  }

  @add_run(start, slot.end())
}

fn Plan.add_run(edit self, start: Size, end: Size) {
  if start == end { return }
  if edit @runs.last() is some(last) and last.offset + last.size == start {
    last.size += end - start
  } else {
    @runs.push(Run { offset: start, size: end - start })
  }
}
