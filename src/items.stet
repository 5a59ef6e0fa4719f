// The plan for a slot whose frame says how much of it is in use.
import ./layout { Case, Length, Slot, Tag, end_of, fits, is_listed, max_flag_bits, pointers_fit }
import ./plan { Plan }

// What to save of an item whose tag has this value. Its offsets count from the start of the item.
pub data CasePlan { value: u64, plan: Plan }

pub data TagPlace { offset: Size, width: Size }

// It plans one item of each case, so it takes the same memory however many items there are.
pub data ItemPlan {
  // The slot's position in the caller's list, which is what errors give.
  listed_at: Size,
  offset: Size,
  size: Size,
  count: Size,
  length: Length?,
  tag: TagPlace?,
  // In order of value. With no tag, there's one that every item goes by.
  cases: List<CasePlan>,
}

// The plan has each byte in use of an item with this tag exactly once, and no other. Its pointers
// are just those of the item's case, with the slot's flag bits.
pub spec fn saves_item(plan: Plan, slot: Slot, value: Int) -> Bool {
  opaque
  plan.is_disjoint(slot.size)
    and (every field in plan.pointers { field.flag_bits == slot.flag_bits })
    and (every at: Int { plan.covers(at) == slot.item_uses(value, at) })
    and every at: Int {
      every is_cursor: Bool {
        plan.has_pointer(at, is_cursor) == slot.item_has_pointer(value, at, is_cursor)
      }
    }
}

// There's a plan for each of the slot's cases, and for no other value.
pub spec fn are_cases_of(cases: [CasePlan], slot: Slot) -> Bool {
  opaque
  (every j, case in cases {
    slot.has_case(case.value)
      and saves_item(case.plan, slot, case.value)
      and every i in 0..j { cases[i].value <= case.value }
  })
    and every value: u64 {
      if slot.has_case(value) {
        any case in cases { case.value == value }
      }
    }
}

pub spec fn ItemPlan.is_for(self, slot: Slot) -> Bool {
  @offset == slot.offset
    and @size == slot.size
    and @count == slot.count
    and @length == slot.length
    and are_cases_of(@cases, slot)
    and if slot.tag is some(tag) {
      @tag is some(place) and place.offset == tag.offset and place.width == tag.width
    } else {
      @tag is none and @cases.size == 1 and @cases[0].value == 0
    }
}

pub fn ItemPlan.new(slot: Slot, listed_at: Size) -> ItemPlan {
  proved require fits(slot, end_of(slot))
  claim result.is_for(slot)

  cases: List<CasePlan> = if slot.tag is some(tag) {
    tagged_plans(slot, tag)
  } else {
    [CasePlan { value: 0, plan: plan_of(slot.size, slot.pointers, slot.cursors, slot.flag_bits) }]
  }

  ItemPlan {
    listed_at,
    offset: slot.offset,
    size: slot.size,
    count: slot.count,
    length: slot.length,
    tag: slot.tag.map(tag => TagPlace { offset: tag.offset, width: tag.width }),
    cases,
  }
}

// The plan for an item's first `size` bytes.
fn plan_of(size: Size, pointers: [Size], cursors: [Size], flag_bits: Size) -> Plan {
  proved require pointers_fit(pointers + cursors, size) and flag_bits <= max_flag_bits
  claim result.is_disjoint(size) and every at: Int { result.covers(at) == (0 <= at < size) }
  claim every field in result.pointers { field.flag_bits == flag_bits }
  claim every at: Int {
    every is_cursor: Bool {
      result.has_pointer(at, is_cursor) == is_listed(at, if is_cursor { cursors } else { pointers })
    }
  }

  var plan = Plan {}
  if size > 0 {
    plan.add_slot(Slot { offset: 0, size, pointers, cursors, flag_bits, is_live: true })
  }

  plan
}

fn tagged_plans(slot: Slot, tag: Tag) -> List<CasePlan> {
  proved require slot.tag == tag and tag.fits(slot.size) and slot.flag_bits <= max_flag_bits
  claim are_cases_of(result, slot)

  var plans = List<CasePlan>()
  cases = tag.cases.sorted_by(case => case.value)
  for done, case in cases {
    invariant plans.size == done and every i, planned in plans {
      planned.value == cases[i].value and saves_item(planned.plan, slot, planned.value)
    }

    plans.push(CasePlan { value: case.value, plan: tagged_plan(case, tag, slot) })
  }

  plans
}

fn tagged_plan(case: Case, tag: Tag, slot: Slot) -> Plan {
  proved require slot.tag == tag and tag.fits(slot.size) and tag.cases.has(case)
  proved require slot.flag_bits <= max_flag_bits
  claim saves_item(result, slot, case.value)

  var plan = plan_of(case.size, case.pointers, case.cursors, slot.flag_bits)

  // Any part of the tag that's in the case's own bytes is saved with them.
  tag_end = tag.offset + tag.width
  if tag_end > case.size { plan.add_run(max(tag.offset, case.size), tag_end) }
  plan
}

// Whether the items in use can be copied as one run.
pub fn ItemPlan.is_plain(self) -> Bool {
  @tag is none and @cases.all(case => case.plan.pointers.is_empty())
}

// Where an item starts in its frame.
pub fn ItemPlan.start(self, item: Size) -> Size { @offset + item * @size }

// Returns the position of the case that has this value, or if none has, the number of cases.
pub fn ItemPlan.find_case(self, value: u64) -> Size {
  proved require every j, case in @cases {
    every i in 0..j { @cases[i].value <= case.value }
  }

  claim result == (@cases.find_where(case => case.value == value) else @cases.size)

  index = @cases.partition_point(case => case.value < value)
  if index < @cases.size and @cases[index].value == value { index } else { @cases.size }
}

// Reads a length or a tag.
pub fn load_unsigned(bytes: [u8], at: Int, width: Size) -> u64 {
  proved require width is 1 | 2 | 4 | 8 and 0 <= at <= bytes.size - width
  claim result == little_endian(bytes[at..at + width])

  match width {
    1 => bytes[at]
    2 => bytes.load_le16(at)
    4 => bytes.load_le32(at)
    else => bytes.load_le64(at)
  }
}
