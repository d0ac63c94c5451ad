test parse_size {
  "4096"                    => 4096
  "0x4000_00fE"             => 0x4000_00fe
  "0x1E"                    => 30
  "256K"                    => 0x4_0000
  "16E"                     => address_count
  "0x1_0000_0000_0000_0000" => address_count
}

test parse_range {
  "0x1000+4K"                => Range { start: 0x1000, size: 0x1000 }
  "7..7"                     => Range { start: 7, size: 1 }
  "0..0xffff_ffff_ffff_ffff" => Range { start: 0, size: address_count }
}

test hex {
  0                 => "0x0000_0000"
  0x1_0000_00ab     => "0x0001_0000_00ab"
  address_count - 1 => "0xffff_ffff_ffff_ffff"
}

test size_text {
  1000          => "1000"
  0x1800        => "6K"
  address_count => "16E"
}

test "what isn't a 64-bit address is refused" {
  text = each("", "0x", "K", "_1", "1_", "-1", "1k", "0x1K", "é", "16E", "18446744073709551616")
  expect parse_address(text) fails Mistake { .. }
  expect parse_size("9".repeat(100)) fails Mistake { .. }
}

test "an empty, backward or incomplete range is refused" {
  expect parse_range(each("4+0", "5..4", "5", "5+", "..5", "0+17E")) fails Mistake { .. }
}

test "what's written reads back the same" (a: u64, b: u64) {
  range = Range { start: min(a, b), size: i128(max(a, b)) - min(a, b) + 1 }
  expect parse_range("{range}") == range
  expect parse_range("{hex(range.start)}+{size_text(range.size)}") == range
}
