const mixed = Layout {
  size: 80,
  slots: [
    Slot { offset: 60, size: 4, is_live: true },
    Slot { offset: 0, size: 4, is_live: true },
    Slot { offset: 4, size: 20, count: 2, pointers: [4], is_live: true },
    Slot { offset: 48, size: 12, pointers: [0], is_live: false },
  ],
}

test "live bytes are joined into runs, around the pointers" {
  plan = FramePlan.new(mixed)
  expect plan.live.runs.map(run => (run.offset, run.size)) == [(0, 8), (16, 12), (36, 8), (60, 4)]
  expect plan.live.pointers.map(field => field.offset) == [8, 28]
}

test "a huge array of plain data is one run" {
  slot = Slot { offset: 0, size: 1, count: 1 << 40, is_live: true }
  plan = FramePlan.new(Layout { size: 1 << 40, slots: [slot] })
  expect plan.live.runs == [Run { offset: 0, size: 1 << 40 }]
}

test "each byte is found in its own slot, and padding in none" {
  plan = FramePlan.new(mixed)
  for offset in -1..90 {
    expected: Size? = match offset {
      0..=3 => 0
      4..=43 => 1
      48..=59 => 2
      60..=63 => 3
      else => none
    }

    expect plan.slot_at(offset) == expected
  }
}

test "small slots are found beside a huge one, where a cell holds many of them" {
  huge = Slot { offset: 0, size: 1 << 30, is_live: false }
  small = List.filled_by(50, i => Slot { offset: huge.size + 3 * i + 1, size: 2, is_live: true })
  plan = FramePlan.new(Layout { size: huge.size + 200, slots: [huge] + small })

  expect plan.first_slots.size <= 32 * 52
  expect plan.slot_at(0) == 0 and plan.slot_at(huge.size - 1) == 0
  for past in 0..250 {
    expected: Size? = if past < 150 and past % 3 != 0 { 1 + past / 3 } else { none }
    expect plan.slot_at(huge.size + past) == expected
  }
}

// Stepping through the cell from either end would take far longer than a test may.
test "a million bytes are found quickly among 50,000 slots that share a cell" {
  (count, size) = (50_000, 1 << 40)
  (start, stride) = each((0, 1), (size / 2, 2), (size - 3 * count, 3))
  slots = List.filled_by(count, i => Slot { offset: start + stride * i, size: 1, is_live: true })
  plan = FramePlan.new(Layout { size, slots })
  for i in 0..1_000_000 {
    past = i % (stride * count)
    expected: Size? = if past % stride == 0 { past / stride } else { none }
    expect plan.slot_at(start + past) == expected
  }
}
