// A layout, worked out once into the steps that each freeze and thaw will follow.
import fnv
import ./items { ItemPlan }
import ./layout {
  BadLayout, FlagBits, Layout, Slot, end_of, fits, has_sound_lengths, is_in_order, is_sound,
  length_slot_of, max_flag_bits, pointer_size,
}
import ./layout_check { SortedLayout, check, is_reordering }

// Bytes that hold no pointer, and are copied as they are.
pub data Run { offset: Size, size: Size }

pub data Field { offset: Size, is_cursor: Bool, flag_bits: FlagBits }

// What to save of one or more slots, or of an item. Its offsets count from the start of the frame,
// or of that item.
pub data Plan { runs: List<Run> = [], pointers: List<Field> = [] }

pub spec fn Plan.copies(self, at: Int) -> Bool {
  any run in @runs { run.offset <= at < run.offset + run.size }
}

pub spec fn Plan.repairs(self, at: Int) -> Bool {
  any field in @pointers { field.offset <= at < field.offset + 8 }
}

pub spec fn Plan.covers(self, at: Int) -> Bool { @copies(at) or @repairs(at) }

pub spec fn Plan.has_pointer(self, at: Int, is_cursor: Bool) -> Bool {
  any field in @pointers { field.offset == at and field.is_cursor == is_cursor }
}

pub spec fn Plan.has_flag_bits_of(self, layout: Layout) -> Bool {
  opaque
  every field in @pointers {
    any slot in layout.slots {
      slot.has_byte(field.offset) and field.flag_bits == slot.flag_bits
    }
  }
}

// No byte is saved twice, and none at or after `end`.
pub spec fn Plan.is_disjoint(self, end: Int) -> Bool {
  (every j, run in @runs {
    run.offset + run.size <= end
      and every i in 0..j { @runs[i].offset + @runs[i].size <= run.offset }
  })
    and (every j, field in @pointers {
      field.offset + 8 <= end and every i in 0..j { @pointers[i].offset + 8 <= field.offset }
    })
    and every run in @runs {
      every field in @pointers {
        run.offset + run.size <= field.offset or field.offset + 8 <= run.offset
      }
    }
}

// A frame is saved in parts. One part is all its slots that are live and fixed, and each other slot
// is one `alone`.
pub spec fn is_in_part(layout: Layout, alone: Int?, slot: Int) -> Bool {
  0 <= slot < layout.slots.size
    and if alone is some(index) { slot == index } else { layout.slots[slot].is_always_in_use() }
}

// The plan has each byte of that part exactly once, and no other. Its pointers are just those that
// were declared, with their slots' flag bits.
pub spec fn Plan.saves(self, layout: Layout, alone: Int?) -> Bool {
  opaque
  @is_disjoint(layout.size)
    and @has_flag_bits_of(layout)
    and (every at: Int {
      @covers(at)
        == any i, slot in layout.slots { is_in_part(layout, alone, i) and slot.has_byte(at) }
    })
    and every at: Int {
      every is_cursor: Bool {
        @has_pointer(at, is_cursor) == any i, slot in layout.slots {
          is_in_part(layout, alone, i) and slot.declares_pointer(at, is_cursor)
        }
      }
    }
}

// A slot that isn't always in use has a plan of its own, for when it's kept.
pub type Saving = with_live | whole(Plan) | by_item(Box<ItemPlan>)

pub spec fn Saving.is_for(self, layout: Layout, index: Int) -> Bool {
  layout.slots.get(index) is some(slot) and match self {
    :with_live => slot.is_always_in_use()
    :whole(plan) => not slot.is_live and slot.is_fixed() and plan.saves(layout, index)
    :by_item(items) => not slot.is_fixed() and items.value.is_for(slot)
  }
}

pub data PlannedSlot { start: Size, end: Size, saving: Saving }

spec fn PlannedSlot.is_for(self, layout: Layout, index: Int) -> Bool {
  layout.slots.get(index) is some(slot)
    and @start == slot.offset
    and @end == end_of(slot)
    and @saving.is_for(layout, index)
}

// How lengths tie one slot to the others.
data Ties {
  // The slot that holds its length, or if it has none, itself.
  length_slot: Size,
  // The arrays that aren't live, and whose lengths it holds.
  dead_arrays: List<Size> = [],
}

pub spec fn are_dead_arrays_of(arrays: [Size], layout: Layout, holder: Int) -> Bool {
  opaque
  (every i in arrays {
    i < layout.slots.size
      and layout.slots[i].is_dead_array()
      and length_slot_of(layout, i) == holder
  })
    and every i, slot in layout.slots {
      if slot.is_dead_array() and length_slot_of(layout, i) == holder { arrays.has(i) }
    }
}

spec fn are_ties_of(ties: [Ties], layout: Layout) -> Bool {
  opaque
  if ties.is_empty() {
    every slot in layout.slots { slot.length is none }
  } else {
    ties.size == layout.slots.size and every i, tied in ties {
      tied.length_slot == length_slot_of(layout, i) < ties.size
        and are_dead_arrays_of(tied.dead_arrays, layout, i)
    }
  }
}

// The slot is live, but has a length or a tag, so it's saved by item and not by the live plan.
pub spec fn is_live_by_item(layout: Layout, index: Int) -> Bool {
  layout.slots.get(index) is some(slot) and slot.is_live and not slot.is_fixed()
}

pub spec fn are_live_by_item(kept: [Size], layout: Layout) -> Bool {
  opaque
  (every i in kept { is_live_by_item(layout, i) }) and every i in 0..layout.slots.size {
    if is_live_by_item(layout, i) { kept.has(i) }
  }
}

pub type FramePlan {
  // The layout as it was declared, with its slots put in order of offset.
  pub readonly layout: ProofOnly<Layout>,
  pub readonly size: Size,
  pub readonly alignment: Size,
  // All the slots that are live and fixed, so that neighbors are copied as one run.
  pub readonly live: Plan,
  // The other live slots, which have lengths or tags, and so are saved by item.
  pub readonly live_by_item: List<Size>,
  pub readonly slots: List<PlannedSlot>,
  // For each slot. If there are no lengths, this is empty, so that a freeze has no more memory to
  // read.
  ties: List<Ties>,
  // The frame is cut into cells of 2^cell_shift bytes. For each, the first slot that ends after the
  // cell's start, which is where a search begins.
  first_slots: List<u32>,
  cell_shift: Int,
  // The most that any of its slots has.
  pub readonly flag_bits: FlagBits,
  // A hash of the layout.
  pub readonly fingerprint: u32,
}
  claim @size == @layout.size and @alignment == @layout.alignment and @alignment.is_power_of_two()
  claim is_in_order(@layout) and has_sound_lengths(@layout)
  claim @live.saves(@layout, none) and are_live_by_item(@live_by_item, @layout)
  claim @slots.size == @layout.slots.size and every i, slot in @slots { slot.is_for(@layout, i) }
  claim are_ties_of(@ties, @layout)
  claim every slot in @layout.slots { slot.flag_bits <= @flag_bits }
  claim @flag_bits == 0 or any slot in @layout.slots { slot.flag_bits == @flag_bits }
  claim is_index_of(@first_slots, @cell_shift, @slots, @size)

pub spec fn layouts_of(plans: [FramePlan]) -> List<Layout> { plans.map(plan => plan.layout) }

// The table covers the frame, and a search that starts from it skips no slot that it needs.
spec fn is_index_of(first_slots: [u32], cell_shift: Int, slots: [PlannedSlot], size: Int) -> Bool {
  opaque
  0 <= cell_shift < 64
    and first_slots.size > size >> cell_shift
    and every cell, first in first_slots {
      first == 0 or (first <= slots.size and slots[first - 1].end <= cell << cell_shift)
    }
}

pub fn FramePlan.new(layout: Layout) -> FramePlan fails BadLayout {
  claim succeeds == is_sound(layout)
  claim if succeeds { is_reordering(result.layout, layout) }

  sorted = check(layout)
  in_order = sorted.layout
  slots = planned_slots(sorted)
  cell_shift = cell_shift_for(layout.size, slots.size)
  FramePlan {
    size: layout.size,
    alignment: layout.alignment,
    live: live_plan(in_order),
    live_by_item: live_by_item(in_order),
    first_slots: index_of(slots, layout.size, cell_shift),
    slots,
    ties: ties_of(sorted),
    cell_shift,
    flag_bits: u8(in_order.slots.map(slot => slot.flag_bits).max() else 0),
    fingerprint: fingerprint_of(in_order),
    layout: proof_only(in_order),
  }
}

// The order that a tag's cases were listed in makes no difference, as they're planned by value.
fn fingerprint_of(layout: Layout) -> u32 {
  var slots = copy layout.slots
  for edit slot in slots {
    if edit slot.tag is some(tag) { tag.cases.sort_by(case => case.value) }
  }

  fnv.hash_32("{layout.size} {layout.alignment} {slots}")
}

fn live_plan(layout: Layout) -> Plan {
  proved require is_in_order(layout)
  claim result.saves(layout, none)

  var plan = Plan {}
  for done, slot in layout.slots {
    invariant plan.is_disjoint(if done == 0 { 0 } else { end_of(layout.slots[done - 1]) })
    invariant plan.has_flag_bits_of(layout)
    invariant every at: Int {
      plan.covers(at)
        == any i in 0..done { is_in_part(layout, none, i) and layout.slots[i].has_byte(at) }
    }

    invariant every at: Int {
      every is_cursor: Bool {
        plan.has_pointer(at, is_cursor) == any i in 0..done {
          is_in_part(layout, none, i) and layout.slots[i].declares_pointer(at, is_cursor)
        }
      }
    }

    if slot.is_always_in_use() { plan.add_slot(slot) }
  }

  plan
}

fn ties_of(sorted: SortedLayout) -> List<Ties> {
  proved require has_sound_lengths(sorted.layout)
  claim are_ties_of(result, sorted.layout)

  layout = sorted.layout
  if layout.slots.all(slot => slot.length is none) { return [] }
  var ties = List.filled_by(layout.slots.size, i => Ties { length_slot: length_slot_in(sorted, i) })
  for index, slot in layout.slots {
    invariant every holder, tied in ties {
      every i in tied.dead_arrays {
        i < layout.slots.size
          and layout.slots[i].is_dead_array()
          and length_slot_of(layout, i) == holder
      }
    }

    invariant every i in 0..index {
      if layout.slots[i].is_dead_array() { ties[ties[i].length_slot].dead_arrays.has(i) }
    }

    if slot.length is not none and not slot.is_live {
      holder = ties[index].length_slot
      ties[holder].dead_arrays.push(index)
    }
  }

  ties
}

fn length_slot_in(sorted: SortedLayout, index: Int) -> Size {
  proved require has_sound_lengths(sorted.layout) and 0 <= index < sorted.layout.slots.size
  claim result == length_slot_of(sorted.layout, index) < sorted.layout.slots.size

  length = sorted.layout.slots[index].length else return index
  sorted.slot_for(length)
}

fn live_by_item(layout: Layout) -> List<Size> {
  claim are_live_by_item(result, layout)

  var kept = List<Size>()
  for index, slot in layout.slots {
    if slot.is_live and not slot.is_fixed() { kept.push(index) }
  }

  kept
}

fn planned_slots(sorted: SortedLayout) -> List<PlannedSlot> {
  claim result.size == sorted.layout.slots.size
    and every i, slot in result { slot.is_for(sorted.layout, i) }

  layout = sorted.layout
  var slots = List<PlannedSlot>()
  for index, slot in layout.slots {
    saving: Saving = if not slot.is_fixed() {
      :by_item(Box.of(ItemPlan.new(slot, sorted.listed_at[index])))
    } else if slot.is_live {
      :with_live
    } else {
      :whole(plan_alone(layout, index))
    }

    slots.push(PlannedSlot { start: slot.offset, end: slot.end(), saving })
  }

  slots
}

fn plan_alone(layout: Layout, index: Size) -> Plan {
  proved require is_in_order(layout)
  claim result.saves(layout, index)

  var plan = Plan {}
  plan.add_slot(layout.slots[index])
  plan
}

fn index_of(slots: [PlannedSlot], frame_size: Size, cell_shift: Int) -> List<u32> {
  claim is_index_of(result, cell_shift, slots, frame_size)

  List.filled_by(
    (frame_size >> cell_shift) + 1,
    cell => u32(slots.partition_point(slot => slot.end <= cell << cell_shift)),
  )
}

// A cell is a word, unless that would make the table far larger than the list of slots.
fn cell_shift_for(frame_size: Size, slot_count: Size) -> Int {
  max(3, u64(frame_size / (32 * (slot_count + 1))).bit_width())
}

// Returns the index of the slot that holds a byte, unless the byte is in none.
pub inline fn FramePlan.slot_at(self, offset: Int) -> Size? {
  claim if result is some(found) { found < @slots.size }
  claim every i, slot in @layout.slots {
    slot.has_byte(offset) == (result is some(found) and found == i)
  }

  // It's nearly always the cell's first slot, but a large cell can hold any number of them.
  var index = Int(try @first_slots.get(offset >> @cell_shift))
  if index < @slots.size and @slots[index].end <= offset {
    index = @slots.partition_point(slot => slot.end <= offset)
  }

  if index < @slots.size and @slots[index].start <= offset { index } else { none }
}

// Returns the slot that holds this one's length, or if it has none, itself.
pub inline fn FramePlan.length_slot(self, slot: Size) -> Size {
  proved require slot < @slots.size
  claim result == length_slot_of(@layout, slot) < @slots.size

  if @ties.is_empty() { slot } else { @ties[slot].length_slot }
}

// Returns the dead arrays that a pointer to this slot keeps.
pub inline fn FramePlan.dead_arrays_with(self, slot: Size) -> [Size] {
  proved require slot < @slots.size
  claim are_dead_arrays_of(result, @layout, length_slot_of(@layout, slot))

  if @ties.is_empty() { [] } else { @ties[@length_slot(slot)].dead_arrays }
}

// The slot has to come after those that were added before.
pub fn Plan.add_slot(edit self, slot: Slot) {
  proved require fits(slot, end_of(slot)) and @is_disjoint(slot.offset)
  claim @is_disjoint(end_of(slot))
  claim every at: Int { @covers(at) == ((old self).covers(at) or slot.has_byte(at)) }
  claim every at: Int {
    every is_cursor: Bool {
      @has_pointer(at, is_cursor)
        == ((old self).has_pointer(at, is_cursor) or slot.declares_pointer(at, is_cursor))
    }
  }

  claim every field in @pointers {
    (old @pointers).has(field)
      or (slot.has_byte(field.offset) and field.flag_bits == slot.flag_bits)
  }

  var start = slot.offset
  fields = fields_of(slot)

  // A large array of plain data shouldn't cost a step for each item.
  if not fields.is_empty() {
    for item in 0..slot.count {
      invariant slot.offset <= start <= slot.offset + item * slot.size and @is_disjoint(start)
      invariant every at: Int {
        @covers(at) == ((old self).covers(at) or slot.offset <= at < start)
      }

      invariant every at: Int {
        every is_cursor: Bool {
          @has_pointer(at, is_cursor)
            == ((old self).has_pointer(at, is_cursor)
              or Slot { ..slot, count: item }.declares_pointer(at, is_cursor))
        }
      }

      invariant every field in @pointers {
        (old @pointers).has(field)
          or (slot.has_byte(field.offset) and field.flag_bits == slot.flag_bits)
      }

      @add_item(slot.offset + item * slot.size, fields, edit start)
    }
  }

  @add_run(start, slot.end())
}

// An item's pointers and cursors together, in order.
fn fields_of(slot: Slot) -> List<Field> {
  proved require fits(slot, end_of(slot))
  claim every j, field in result {
    field.offset + 8 <= slot.size and every i in 0..j { result[i].offset + 8 <= field.offset }
  }

  claim every field in result {
    (if field.is_cursor { slot.cursors } else { slot.pointers }).has(field.offset)
      and field.flag_bits == slot.flag_bits
  }

  claim every offset in slot.pointers { result.has(field_of(slot, offset, is_cursor: false)) }
  claim every offset in slot.cursors { result.has(field_of(slot, offset, is_cursor: true)) }

  var fields = slot.pointers.map(offset => field_of(slot, offset, is_cursor: false))
  fields.append(slot.cursors.map(offset => field_of(slot, offset, is_cursor: true)))
  fields.sort_by(field => field.offset)
  fields
}

fn field_of(slot: Slot, offset: Size, is_cursor: Bool) -> Field {
  proved require slot.flag_bits <= max_flag_bits

  Field { offset, is_cursor, flag_bits: u8(slot.flag_bits) }
}

// Adds the pointers of the item that's at `item`, and the plain bytes from `start` up to each.
fn Plan.add_item(edit self, item: Size, fields: [Field], edit start: Size) {
  proved require start <= item and @is_disjoint(start)
  proved require every j, field in fields {
    every i in 0..j { fields[i].offset + 8 <= field.offset }
  }

  claim start == if fields.last() is some(last) { item + last.offset + 8 } else { old start }
  claim @is_disjoint(start)
  claim every at: Int {
    @covers(at) == ((old self).covers(at) or old start <= at < start)
  }

  claim every at: Int {
    every is_cursor: Bool {
      @has_pointer(at, is_cursor)
        == ((old self).has_pointer(at, is_cursor)
          or any field in fields { at == item + field.offset and is_cursor == field.is_cursor })
    }
  }

  claim every added in @pointers {
    (old @pointers).has(added) or any field in fields {
      added.offset == item + field.offset and added.flag_bits == field.flag_bits
    }
  }

  for field in fields {
    offset = item + field.offset
    @add_run(start, offset)
    @pointers.push(Field { ..field, offset })
    start = offset + pointer_size
  }
}

pub fn Plan.add_run(edit self, start: Size, end: Size) {
  proved require start <= end and @is_disjoint(start)
  claim @is_disjoint(end) and @pointers == old @pointers
  claim every at: Int { @copies(at) == ((old self).copies(at) or start <= at < end) }

  if start == end { return }
  if edit @runs.last() is some(last) and last.offset + last.size == start {
    last.size += end - start
  } else {
    @runs.push(Run { offset: start, size: end - start })
  }
}
