import stackfreeze {
  BadLayout, Case, Frame, Freezer, Layout, LayoutId, Length, Slot, StrayPointer, Tag,
}
import ./helpers {
  cursor, expect_moved, freezer_with, frozen, memory_with, number, pointer, stack_size, stack_with,
  thawed,
}

// A live pointer, and two dead numbers.
fn flagged(flag_bits: Size, first: Slot = pointer(0)) -> Layout {
  Layout { size: 24, slots: [Slot { ..first, flag_bits }, number(8, false), number(16, false)] }
}

fn holding(word: u64) -> List<u8> { stack_with([(0, word)]) }

test "a pointer with flags is repaired, if its slot says that it has them" {
  stack = holding(0x2a00_0000_0000_100b)
  expect_moved(flagged(8), stack, [(0, 15)], [(0, 0x2a00_0000_0000_900b)])
  expect frozen(flagged(8), stack).size() <= 23
  expect_moved(flagged(0), stack, [(0, 7)])
}

test "only as many bits as the slot says are flags" {
  written: List<(Int, Int)> = [(0, 7), (16, 23)]
  expect_moved(flagged(16), holding(0xffff_0000_0000_1010), written, [(0, 0xffff_0000_0000_9010)])
  expect_moved(flagged(1), holding(0x8000_0000_0000_1010), written, [(0, 0x8000_0000_0000_9010)])
  expect_moved(flagged(1), holding(0xc000_0000_0000_1010), [(0, 7)])
}

test "with any number of flag bits, a repaired pointer takes at most 2 bytes more" {
  flag_bits = each(1..=16)
  flags = each(u64(0), 1, (1 << flag_bits) - 1) << (64 - flag_bits)
  stack = holding(flags | 0x1008)
  expect_moved(flagged(flag_bits), stack, [(0, 15)], [(0, flags | 0x9008)])
  expect frozen(flagged(flag_bits), stack).size() <= frozen(flagged(0), holding(0x1008)).size() + 2

  // The next bit down is part of the address.
  expect_moved(flagged(flag_bits), holding(flags | (1 << (63 - flag_bits)) | 0x1008), [(0, 7)])
}

test "a null with flags, or a pointer to other memory, comes back as it was" {
  expect_moved(flagged(16), holding(each(0xbeef_0000_0000_0000, 0xbeef_0000_0050_0000)), [(0, 7)])
}

test "a stray pointer is refused by its address, without its flags" {
  expect frozen(flagged(16), holding(0xbeef_0000_0000_1800)) fails :stray_pointer(StrayPointer {
    stored_at: 0x1000,
    target: 0x1800,
  })
}

test "a cursor with flags keeps the slots on both its sides" {
  stack = holding(0x0001_0000_0000_1010)
  expect_moved(flagged(16, cursor(0)), stack, [(0, 23)], [(0, 0x0001_0000_0000_9010)])
}

test "a stale pointer that leads to no slot keeps its flags" {
  stale = Slot { ..pointer(16, false), flag_bits: 8 }
  layout = Layout { size: 24, slots: [cursor(0), number(8, false), stale] }
  stack = stack_with([(0, 0x1010), (16, 0x2a00_0000_0000_1800)])
  expect_moved(layout, stack, [(0, 23)], [(0, 0x9010)])
}

test "a union's word has flags only in a case where it's a pointer" {
  cases = [Case { value: 0, size: 16 }, Case { value: 1, size: 16, pointers: [8] }]
  tag = Tag { offset: 0, width: 1, cases }
  array = Slot { offset: 0, size: 16, count: 2, is_live: true, tag, flag_bits: 8 }
  layout = Layout { size: 48, slots: [array, number(32, false), number(40, false)] }
  var stack = stack_with([(8, 0x0700_0000_0000_1020), (24, 0x0700_0000_0000_1028)])
  stack[0] = 0
  stack[16] = 1
  expect_moved(layout, stack, [(0, 31), (40, 47)], [(24, 0x0700_0000_0000_9028)])
}

test "each slot goes by its own number of flag bits, in every item" {
  length = Length { offset: 24, width: 8 }
  layout = Layout {
    size: 56,
    slots: [
      Slot { ..pointer(0), count: 2, flag_bits: 4 },
      pointer(16),
      number(24, false),
      Slot { ..pointer(32, false), count: 2, length, flag_bits: 12 },
      Slot { ..pointer(48, false), flag_bits: 16 },
    ],
  }

  stack = stack_with([
    (0, 0x1100_0000_0000_1020),
    (8, 0x1000_0000_0000_1020),
    (16, 0x1000_0000_0000_1020),
    (24, 2),
    (32, 0x1110_0000_0000_1000),
    (40, 0x2220_0000_0000_1030),
    (48, 0x3333_0000_0000_1000),
  ])

  expect_moved(
    layout,
    stack,
    [(0, 55)],
    [
      (8, 0x1000_0000_0000_9020),
      (32, 0x1110_0000_0000_9000),
      (40, 0x2220_0000_0000_9030),
      (48, 0x3333_0000_0000_9000),
    ],
  )
}

test "a layout with 17 flag bits is refused" {
  expect freezer_with(flagged(17)) fails :too_many_flag_bits(0)
  expect "{BadLayout.too_many_flag_bits(0)}" == "slot 0 has more than 16 flag bits"
}

test "a second freezer thaws a block only if it has the same number of flag bits" {
  stack = holding(0x2a00_0000_0000_100b)
  block = frozen(flagged(8), stack)
  expect thawed(freezer_with(flagged(each(7, 0, 9, 16))), block) fails :other_layouts
  expect thawed(freezer_with(flagged(8)), block)
    == memory_with(stack, [(0, 15)], [(0, 0x2a00_0000_0000_900b)])
}

test "a freeze is refused on a stack that's above its flag bits" {
  (address, too_many, few_enough) =
    each((u64(0x1_0000_0000_1000), 16, 8), (0xffff_8000_0000_1000, 8, 0))
  stack = holding(address + 8)
  expect frozen(flagged(too_many), stack, address) fails :bad_stack_address
  expect_moved(flagged(few_enough), stack, [(0, 15)], [(0, 0x9008)], from: address)
}

test "a freeze and a thaw judge the address just past the whole stack, even with null pointers" {
  (layout, limit) = (flagged(16), u64(1) << 48)
  expect frozen(layout, holding(0), limit - 8192) fails :bad_stack_address

  block = frozen(layout, holding(0), limit - 8200)
  freezer = freezer_with(layout)
  expect thawed(freezer, block, limit - 32, size: 24)
    == List.filled(8, u8(0)) + List.filled(16, u8(0xee))
  expect thawed(freezer, block, limit - 24, size: 24) fails :bad_stack_address
  expect thawed(freezer, block, limit - 32, size: 8192) fails :bad_stack_address
}

const stale_flags = Layout {
  size: 32,
  slots: [
    cursor(0),
    number(8, false),
    Slot { ..pointer(16, false), flag_bits: 16 },
    number(24, false),
  ],
}

test "a dead slot's flag bits count, whatever it holds and whether or not it's kept" {
  block = frozen(stale_flags, stack_with([(0, each(0x1010, 0)), (16, each(0x1018, 0))]))
  expect thawed(freezer_with(stale_flags), block, 1 << 48) fails :bad_stack_address
}

test "the flag bits of a layout that the task doesn't use don't count" {
  var freezer = freezer_with(stale_flags), memory = List.filled(stack_size, u8(0xee))
  (layout, high) = (freezer.add_layout(flagged(0)), u64(1) << 48)
  block = freezer.freeze(holding(0x1008), 0x1000, [Frame { layout, address: 0x1000 }])
  frames = freezer.thaw(block, edit memory, high)
  expect memory.load_le64(0) == high + 8

  _ = freezer.thaw(freezer.freeze(memory, high, frames), edit memory, 0x9000)
  expect memory.load_le64(0) == 0x9008
}

test "with any number of flag bits, a stack is refused just when its end would reach them" {
  flag_bits = each(1..=16)
  limit = u64(1) << (64 - flag_bits)
  flags = each(0, ~(limit - 1))
  layout = Layout { ..flagged(flag_bits, cursor(0)), alignment: 1 }
  freezer = freezer_with(layout)

  // The cursor is just past the stack, which is the highest address that it can be given.
  block = frozen(layout, holding(flags | (limit - 1))[..24], limit - 25)
  expect thawed(freezer, block, 0x9000, size: 64).load_le64(0) == flags | 0x9018
  expect thawed(freezer, block, limit - 25, size: 24).load_le64(0) == flags | (limit - 1)

  address = each(limit - 24, limit, u64.max_value() - 24)
  expect frozen(layout, holding(flags)[..24], address) fails :bad_stack_address
  expect thawed(freezer, block, address, size: 24) fails :bad_stack_address
}

test "flag bits count in any frame, even in a dead slot that has no pointers" {
  var freezer = Freezer.new()
  plain = freezer.add_layout(flagged(0))
  unused = freezer.add_layout(flagged(8, number(0, false)))
  ids = each([unused, plain, plain], [plain, unused, plain], [plain, plain, unused])
  (low, high) = (u64(0x1000), u64(1) << 56)
  stack = List.filled(stack_size, u8(0))
  block = freezer.freeze(stack, low, frames_at(low, ids))
  expect freezer.freeze(stack, high, frames_at(high, ids)) fails :bad_stack_address
  expect thawed(freezer, block, high) fails :bad_stack_address
}

fn frames_at(address: u64, layouts: [LayoutId]) -> List<Frame> {
  List.filled_by(layouts.size, i => Frame { layout: layouts[i], address: address + u64(24 * i) })
}
