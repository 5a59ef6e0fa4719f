fn coded(value: u64, is_relative: Bool) -> List<u8> {
  var out = List<u8>()
  put_pointer(edit out, value, is_relative)
  out
}

test "a pointer's format, worked by hand" {
  expect coded(0, false) == [0x00]
  expect coded(0, true) == [0x10]
  expect coded(0x130, true) == [0x12, 0x30, 0x01]
  expect coded(0x7f00_0000_1000, false) == [0x06, 0x00, 0x10, 0x00, 0x00, 0x00, 0x7f]
}

test "a pointer of any length reads back, and only a relative one moves" {
  value = u64.max_value() >> each(1..64)
  is_relative = each(false, true)
  following = List.filled(each(0, 1, 8), u8(0xff))
  bytes = coded(value, is_relative) + following

  var at = 0
  expect read_pointer(bytes, edit at, 4096) == value + if is_relative { u64(4096) } else { 0 }
  expect bytes[at..] == following
}

test "numbers and addresses read back in order" (items: List<(Size, u64)>, origin: u64) {
  var out = List<u8>(), at = 0
  for (number, address) in items {
    put_number(edit out, number)
    put_pointer(edit out, address, false)
  }

  for (number, address) in items {
    expect read_number(out, edit at) == number
    expect read_pointer(out, edit at, origin) == address
  }

  expect at == out.size
}

test "flags take two bytes, or none if there are no bits for them" {
  (flag_bits, address, saved) = each(
    (u8(0), u64(0xabcd_0000_0000_1234), List<u8>()),
    (1, 0x2bcd_0000_0000_1234, [0x00, 0x80]),
    (12, 0x000d_0000_0000_1234, [0xc0, 0xab]),
    (16, 0x1234, [0xcd, 0xab]),
  )

  var out = List<u8>(), at = 0
  expect put_flags(edit out, 0xabcd_0000_0000_1234, flag_bits) == address and out == saved
  expect read_flags(out, edit at, flag_bits) == 0xabcd_0000_0000_1234 - address and at == out.size
}
