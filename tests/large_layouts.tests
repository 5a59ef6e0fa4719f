// The work of adding a layout grows about in step with its description, whichever parts of that
// grow.
import random
import runtime
import stackfreeze { Case, Layout, Length, Slot, Tag }
import ./helpers { freezer_with }

// Which lists in a description are long. The others have one entry.
data Shape {
  pointers: Bool,
  cursors: Bool,
  arrays: Bool,
  cases: Bool,
  case_pointers: Bool,
  other_slots: Bool,
}

// A record holds the lengths of all the arrays, which may have `items` each, as may the record and
// a union. The slots and their pointers are listed in no order.
fn Shape.layout(self, long: Size, record_count: Size, is_live: Bool) -> Layout {
  var rng = random.new(1)
  pointers = shuffled_offsets(edit rng, if @pointers { long } else { 1 }, first: 0)
  cursors = shuffled_offsets(edit rng, if @cursors { long } else { 1 }, first: 8)
  var slots: List<Slot> = [
    Slot { offset: 0, size: 24 * long, count: record_count, pointers, cursors, is_live },
  ]

  for i in 0..if @arrays { long } else { 1 } {
    length = Length { offset: slots[0].end() - 24 * i - 8, width: 8 }
    slots.push(Slot { offset: end_of(slots), size: 8, count: long, pointers: [0], length, is_live })
  }

  var cases =
    List.filled_by(if @cases { long } else { 1 }, i => Case { value: u64(i), size: 24 * long })
  cases[0].pointers = shuffled_offsets(edit rng, if @case_pointers { long } else { 1 }, first: 8)
  rng.shuffle(edit cases)
  tag = Tag { offset: 0, width: 4, cases }
  slots.push(Slot { offset: end_of(slots), size: 24 * long, count: long, tag, is_live })

  for _ in 0..if @other_slots { long } else { 1 } {
    slots.push(Slot { offset: end_of(slots), size: 16, pointers: [0], is_live })
  }

  size = end_of(slots)
  rng.shuffle(edit slots)
  Layout { size, slots }
}

fn end_of(slots: [Slot]) -> Size { slots[slots.size - 1].end() }

fn shuffled_offsets(edit rng: random.Rng, count: Size, first: Size) -> List<Size> {
  var offsets: List<Size> = List.filled_by(count, i => first + 24 * i)
  rng.shuffle(edit offsets)
  offsets
}

fn steps_so_far() -> Int {
  runtime.read(:test_steps) else panic("a test counts its steps")
}

fn steps_to_add(layout: Layout) -> Int {
  before = steps_so_far()
  _ = freezer_with(layout)
  steps_so_far() - before
}

test "a layout whose lists are 16 times as long takes at most 32 times the work" (
  shape: Shape,
  is_live: Bool,
) {
  record_count: Size = each(1, 3)
  short = steps_to_add(shape.layout(50, record_count, is_live))
  expect steps_to_add(shape.layout(800, record_count, is_live)) <= 32 * short
}
