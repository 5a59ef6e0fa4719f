// A layout, worked out once into the steps that each freeze and thaw will follow.
import fnv
import ./items { ItemPlan }
import ./layout {
  BadLayout, FlagBits, Layout, Slot, are_tied, check, has_sound_lengths, end_of, fits, is_sound,
  pointer_size,
}

// Bytes that hold no pointer, and are copied as they are.
pub data Run { offset: Size, size: Size }

pub data Field { offset: Size, is_cursor: Bool, flag_bits: FlagBits }

// What to save of one or more slots, or of an item. Its offsets count from the start of the frame,
// or of that item.
pub data Plan { runs: List<Run> = [], pointers: List<Field> = [] }

pub spec fn Plan.copies(self, at: Int) -> Bool {
  any run in @runs { run.offset <= at < run.offset + run.size }
}

pub spec fn Plan.repairs(self, at: Int) -> Bool {
  any field in @pointers { field.offset <= at < field.offset + 8 }
}

pub spec fn Plan.covers(self, at: Int) -> Bool { @copies(at) or @repairs(at) }

pub spec fn Plan.has_pointer(self, at: Int, is_cursor: Bool) -> Bool {
  any field in @pointers { field.offset == at and field.is_cursor == is_cursor }
}

pub spec fn Plan.has_flag_bits_of(self, layout: Layout) -> Bool {
  opaque
  every field in @pointers {
    any slot in layout.slots {
      slot.holds(field.offset) and field.flag_bits == slot.flag_bits
    }
  }
}

// No byte is saved twice, and none at or after `end`.
pub spec fn Plan.is_disjoint(self, end: Int) -> Bool {
  (every j, run in @runs {
    run.offset + run.size <= end
      and every i in 0..j { @runs[i].offset + @runs[i].size <= run.offset }
  })
    and (every j, field in @pointers {
      field.offset + 8 <= end and every i in 0..j { @pointers[i].offset + 8 <= field.offset }
    })
    and every run in @runs {
      every field in @pointers {
        run.offset + run.size <= field.offset or field.offset + 8 <= run.offset
      }
    }
}

// A frame is saved in parts. One part is all its slots that are live and fixed, and each other slot
// is one `alone`.
pub spec fn is_in_part(layout: Layout, alone: Int?, slot: Int) -> Bool {
  0 <= slot < layout.slots.size
    and if alone is some(index) { slot == index } else { layout.slots[slot].is_always_in_use() }
}

// The plan has each byte of that part exactly once, and no other. Its pointers are just those that
// were declared, with their slots' flag bits.
pub spec fn Plan.saves(self, layout: Layout, alone: Int?) -> Bool {
  opaque
  @is_disjoint(layout.size)
    and @has_flag_bits_of(layout)
    and (every at: Int {
      @covers(at) == any i, slot in layout.slots { is_in_part(layout, alone, i) and slot.holds(at) }
    })
    and every at: Int {
      every is_cursor: Bool {
        @has_pointer(at, is_cursor) == any i, slot in layout.slots {
          is_in_part(layout, alone, i) and slot.has_pointer(at, is_cursor)
        }
      }
    }
}

// A slot that isn't always in use has a plan of its own, for when it's kept.
pub type Saving = with_live | whole(Plan) | by_item(Box<ItemPlan>)

pub spec fn Saving.is_for(self, layout: Layout, index: Int) -> Bool {
  layout.slots.get(index) is some(slot) and match self {
    :with_live => slot.is_always_in_use()
    :whole(plan) => not slot.is_live and slot.is_fixed() and plan.saves(layout, index)
    :by_item(items) => not slot.is_fixed() and items.value.is_for(slot)
  }
}

pub data PlannedSlot { start: Size, end: Size, saving: Saving }

spec fn PlannedSlot.is_for(self, layout: Layout, index: Int) -> Bool {
  layout.slots.get(index) is some(slot)
    and @start == slot.offset
    and @end == end_of(slot)
    and @saving.is_for(layout, index)
}

pub spec fn are_ties_of(ties: [Size], layout: Layout, index: Int) -> Bool {
  opaque
  layout.slots.get(index) is some(slot)
    and (every i in ties { i < layout.slots.size and are_tied(slot, layout.slots[i]) })
    and every i, other in layout.slots {
      if are_tied(slot, other) { ties.has(i) }
    }
}

// The slot is live but isn't in the live plan, or else it's tied to one that is.
pub spec fn is_kept_beside_live(layout: Layout, index: Int) -> Bool {
  layout.slots.get(index) is some(slot)
    and ((slot.is_live and not slot.is_fixed())
      or any other in layout.slots { other.is_always_in_use() and are_tied(other, slot) })
}

pub spec fn are_always_kept(kept: [Size], layout: Layout) -> Bool {
  opaque
  (every i in kept { is_kept_beside_live(layout, i) }) and every i in 0..layout.slots.size {
    if is_kept_beside_live(layout, i) { kept.has(i) }
  }
}

pub type FramePlan {
  // The layout as it was declared, with its slots put in order of offset.
  pub readonly layout: ProofOnly<Layout>,
  pub readonly size: Size,
  pub readonly alignment: Size,
  // All the slots that are live and fixed, so that neighbors are copied as one run.
  pub readonly live: Plan,
  // The other slots that are kept whatever the frame holds.
  pub readonly always_kept: List<Size>,
  pub readonly slots: List<PlannedSlot>,
  // For each slot, the one that holds its length, or the arrays whose lengths it holds. If there
  // are no lengths, this is empty, so that a freeze has no more memory to read.
  ties: List<List<Size>>,
  // The frame is cut into cells of 2^cell_shift bytes. For each, the first slot that ends after the
  // cell's start, which is where a search begins.
  first_slots: List<u32>,
  cell_shift: Int,
  // The most that any of its slots has.
  pub readonly flag_bits: FlagBits,
  // A hash of the layout.
  pub readonly fingerprint: u32,
}
  claim @size == @layout.size and @alignment == @layout.alignment and @alignment.is_power_of_two()
  claim is_in_order(@layout) and has_sound_lengths(@layout)
  claim @live.saves(@layout, none) and are_always_kept(@always_kept, @layout)
  claim @slots.size == @layout.slots.size and every i, slot in @slots { slot.is_for(@layout, i) }
  claim every i in 0..@slots.size { are_ties_of(@ties.get(i) else [], @layout, i) }
  claim every slot in @layout.slots { slot.flag_bits <= @flag_bits }
  claim @flag_bits == 0 or any slot in @layout.slots { slot.flag_bits == @flag_bits }
  claim is_index_of(@first_slots, @cell_shift, @slots, @size)

pub spec fn layouts_of(plans: [FramePlan]) -> List<Layout> { plans.map(plan => plan.layout) }

pub spec fn is_in_order(layout: Layout) -> Bool {
  every j, slot in layout.slots {
    fits(slot, layout.size) and every i in 0..j { end_of(layout.slots[i]) <= slot.offset }
  }
}

// Each slot has a byte of its own.
pub proof fn slots_are_few(layout: Layout, count: Int) {
  require is_in_order(layout) and 0 <= count <= layout.slots.size
  decreases count
  claim count <= layout.size and (count == 0 or count <= end_of(layout.slots[count - 1]))

  if count > 0 { slots_are_few(layout, count - 1) }
}

// The table covers the frame, and a search that starts from it skips no slot that it needs.
spec fn is_index_of(first_slots: [u32], cell_shift: Int, slots: [PlannedSlot], size: Int) -> Bool {
  opaque
  0 <= cell_shift < 64
    and first_slots.size > size >> cell_shift
    and every cell, first in first_slots {
      first == 0 or (first <= slots.size and slots[first - 1].end <= cell << cell_shift)
    }
}

pub fn FramePlan.new(layout: Layout) -> FramePlan fails BadLayout {
  claim succeeds == is_sound(layout)
  claim if succeeds {
    result.size == layout.size
      and result.alignment == layout.alignment
      and is_permutation(result.layout.slots, layout.slots)
  }

  check(layout)

  in_order = Layout { ..layout, slots: layout.slots.sorted_by(slot => slot.offset) }
  listed_at = layout.slots.sorted_indexes((a, b) => a.offset < b.offset)
  ties = ties_of(in_order)
  slots = planned_slots(in_order, listed_at)
  cell_shift = cell_shift_for(layout.size, slots.size)
  FramePlan {
    size: layout.size,
    alignment: layout.alignment,
    live: live_plan(in_order),
    always_kept: always_kept(in_order, ties),
    first_slots: index_of(slots, layout.size, cell_shift),
    slots,
    ties: if ties.all(tied => tied.is_empty()) { [] } else { ties },
    cell_shift,
    flag_bits: u8(in_order.slots.map(slot => slot.flag_bits).max() else 0),
    fingerprint: fingerprint_of(in_order),
    layout: proof_only(in_order),
  }
}

// The order that a tag's cases were listed in makes no difference, as they're planned by value.
fn fingerprint_of(layout: Layout) -> u32 {
  var slots = copy layout.slots
  for edit slot in slots {
    if edit slot.tag is some(tag) { tag.cases.sort_by(case => case.value) }
  }

  fnv.hash_32("{layout.size} {layout.alignment} {slots}")
}

fn live_plan(layout: Layout) -> Plan {
  proved require is_in_order(layout)
  claim result.saves(layout, none)

  var plan = Plan {}
  for done, slot in layout.slots {
    invariant plan.is_disjoint(if done == 0 { 0 } else { end_of(layout.slots[done - 1]) })
    invariant plan.has_flag_bits_of(layout)
    invariant every at: Int {
      plan.covers(at)
        == any i in 0..done { is_in_part(layout, none, i) and layout.slots[i].holds(at) }
    }

    invariant every at: Int {
      every is_cursor: Bool {
        plan.has_pointer(at, is_cursor) == any i in 0..done {
          is_in_part(layout, none, i) and layout.slots[i].has_pointer(at, is_cursor)
        }
      }
    }

    if slot.is_always_in_use() { plan.add_slot(slot) }
  }

  plan
}

// For each slot, the others that it's tied to by a length.
fn ties_of(layout: Layout) -> List<List<Size>> {
  proved require is_in_order(layout) and has_sound_lengths(layout)
  claim result.size == layout.slots.size
    and every i, ties in result { are_ties_of(ties, layout, i) }

  var ties = List.filled(layout.slots.size, List<Size>())
  for index, slot in layout.slots {
    invariant every i, tied in ties {
      every j in tied {
        j < layout.slots.size and are_tied(layout.slots[i], layout.slots[j])
      }
    }

    invariant every i in 0..index {
      every j, other in layout.slots {
        if layout.slots[i].length is some(length) and other.holds(length.offset) {
          ties[i].has(j) and ties[j].has(i)
        }
      }
    }

    length = slot.length else continue
    holder = layout.slots.partition_point(other => other.end() <= length.offset)
    prove length.fits(layout)
    prove holder < layout.slots.size
      and every j, other in layout.slots { other.holds(length.offset) == (j == holder) }

    ties[index].push(holder)
    ties[holder].push(index)
  }

  ties
}

// A slot that's saved by itself keeps its ties then, so only the live plan's are needed here.
fn always_kept(layout: Layout, ties: [List<Size>]) -> List<Size> {
  proved require ties.size == layout.slots.size
    and every i, tied in ties { are_ties_of(tied, layout, i) }
  claim are_always_kept(result, layout)

  var kept = List<Size>()
  for index, slot in layout.slots {
    invariant every i in 0..index {
      if layout.slots[i].is_always_in_use() {
        every j in ties[i] { kept.has(j) }
      } else {
        not layout.slots[i].is_live or kept.has(i)
      }
    }

    if slot.is_always_in_use() {
      kept.extend(ties[index])
    } else if slot.is_live {
      kept.push(index)
    }
  }

  kept
}

// `listed_at` has each slot's position in the caller's list.
fn planned_slots(layout: Layout, listed_at: [Int]) -> List<PlannedSlot> {
  proved require is_in_order(layout)
  claim result.size == layout.slots.size and every i, slot in result { slot.is_for(layout, i) }

  var slots = List<PlannedSlot>()
  for index, slot in layout.slots {
    saving: Saving = if not slot.is_fixed() {
      :by_item(Box.of(ItemPlan.new(slot, listed_at[index])))
    } else if slot.is_live {
      :with_live
    } else {
      :whole(plan_alone(layout, index))
    }

    slots.push(PlannedSlot { start: slot.offset, end: slot.end(), saving })
  }

  slots
}

fn plan_alone(layout: Layout, index: Size) -> Plan {
  proved require is_in_order(layout)
  claim result.saves(layout, index)

  var plan = Plan {}
  plan.add_slot(layout.slots[index])
  plan
}

fn index_of(slots: [PlannedSlot], frame_size: Size, cell_shift: Int) -> List<u32> {
  claim is_index_of(result, cell_shift, slots, frame_size)

  List.filled_by(
    (frame_size >> cell_shift) + 1,
    cell => u32(slots.partition_point(slot => slot.end <= cell << cell_shift)),
  )
}

// A cell is a word, unless that would make the table far larger than the list of slots.
fn cell_shift_for(frame_size: Size, slot_count: Size) -> Int {
  max(3, u64(frame_size / (32 * (slot_count + 1))).bit_width())
}

// Returns the index of the slot that holds a byte, unless the byte is in none.
pub inline fn FramePlan.slot_at(self, offset: Int) -> Size? {
  claim if result is some(found) { found < @slots.size }
  claim every i, slot in @layout.slots {
    slot.holds(offset) == (result is some(found) and found == i)
  }

  // It's nearly always the cell's first slot, but a large cell can hold any number of them.
  var index = Int(try @first_slots.get(offset >> @cell_shift))
  if index < @slots.size and @slots[index].end <= offset {
    index = @slots.partition_point(slot => slot.end <= offset)
  }

  if index < @slots.size and @slots[index].start <= offset { index } else { none }
}

// Returns the slots that are kept with this one.
pub inline fn FramePlan.tied_to(self, slot: Size) -> [Size] {
  claim if slot < @slots.size { are_ties_of(result, @layout, slot) }

  if slot < @ties.size { @ties[slot] } else { [] }
}

// The slot has to come after those that were added before.
pub fn Plan.add_slot(edit self, slot: Slot) {
  proved require fits(slot, end_of(slot)) and @is_disjoint(slot.offset)
  claim @is_disjoint(end_of(slot))
  claim every at: Int { @covers(at) == ((old self).covers(at) or slot.holds(at)) }
  claim every at: Int {
    every is_cursor: Bool {
      @has_pointer(at, is_cursor)
        == ((old self).has_pointer(at, is_cursor) or slot.has_pointer(at, is_cursor))
    }
  }

  claim every field in @pointers {
    (old @pointers).has(field) or (slot.holds(field.offset) and field.flag_bits == slot.flag_bits)
  }

  var start = slot.offset
  fields = fields_of(slot)

  // A large array of plain data shouldn't cost a step for each item.
  if not fields.is_empty() {
    for item in 0..slot.count {
      invariant slot.offset <= start <= slot.offset + item * slot.size and @is_disjoint(start)
      invariant every at: Int {
        @covers(at) == ((old self).covers(at) or slot.offset <= at < start)
      }

      invariant every at: Int {
        every is_cursor: Bool {
          @has_pointer(at, is_cursor)
            == ((old self).has_pointer(at, is_cursor)
              or Slot { ..slot, count: item }.has_pointer(at, is_cursor))
        }
      }

      invariant every field in @pointers {
        (old @pointers).has(field)
          or (slot.holds(field.offset) and field.flag_bits == slot.flag_bits)
      }

      @add_item(slot.offset + item * slot.size, fields, edit start)
    }
  }

  @add_run(start, slot.end())
}

// An item's pointers and cursors together, in order.
fn fields_of(slot: Slot) -> List<Field> {
  proved require fits(slot, end_of(slot))
  claim every j, field in result {
    field.offset + 8 <= slot.size and every i in 0..j { result[i].offset + 8 <= field.offset }
  }

  claim every field in result {
    (if field.is_cursor { slot.cursors } else { slot.pointers }).has(field.offset)
      and field.flag_bits == slot.flag_bits
  }

  claim every offset in slot.pointers { result.has(field_of(slot, offset, false)) }
  claim every offset in slot.cursors { result.has(field_of(slot, offset, true)) }

  var fields = slot.pointers.map(offset => field_of(slot, offset, false))
  fields.append(slot.cursors.map(offset => field_of(slot, offset, true)))
  fields.sort_by(field => field.offset)
  fields
}

fn field_of(slot: Slot, offset: Size, is_cursor: Bool) -> Field {
  proved require slot.flag_bits <= 16

  Field { offset, is_cursor, flag_bits: u8(slot.flag_bits) }
}

// Adds the pointers of the item that's at `item`, and the plain bytes from `start` up to each.
fn Plan.add_item(edit self, item: Size, fields: [Field], edit start: Size) {
  proved require start <= item and @is_disjoint(start)
  proved require every j, field in fields {
    every i in 0..j { fields[i].offset + 8 <= field.offset }
  }

  claim start == if fields.last() is some(last) { item + last.offset + 8 } else { old start }
  claim @is_disjoint(start)
  claim every at: Int {
    @covers(at) == ((old self).covers(at) or old start <= at < start)
  }

  claim every at: Int {
    every is_cursor: Bool {
      @has_pointer(at, is_cursor)
        == ((old self).has_pointer(at, is_cursor)
          or any field in fields { at == item + field.offset and is_cursor == field.is_cursor })
    }
  }

  claim every added in @pointers {
    (old @pointers).has(added) or any field in fields {
      added.offset == item + field.offset and added.flag_bits == field.flag_bits
    }
  }

  for field in fields {
    offset = item + field.offset
    @add_run(start, offset)
    @pointers.push(Field { ..field, offset })
    start = offset + pointer_size
  }
}

pub fn Plan.add_run(edit self, start: Size, end: Size) {
  proved require start <= end and @is_disjoint(start)
  claim @is_disjoint(end) and @pointers == old @pointers
  claim every at: Int { @copies(at) == ((old self).copies(at) or start <= at < end) }

  if start == end { return }
  if edit @runs.last() is some(last) and last.offset + last.size == start {
    last.size += end - start
  } else {
    @runs.push(Run { offset: start, size: end - start })
  }
}
