import random
import ./helpers { board_of }
import ./random_boards { random_model }
import ./notation { Range }

const sample = """
  # Parts may be named before they're declared.
  core main 4G
    0x3000..0x3fff -> sram:0x10  # out of order
    0x1000+4K->axi:0

  bridge axi
  device sram 256K
  """

test "a board is read into parts and sorted windows" {
  board = parse(each(sample, "\u{feff}" + sample.replace("\n", "\r\n")))
  expect board.parts == [
    Part { name: "main", kind: :core, size: 1 << 32 },
    Part { name: "axi", kind: :bridge, size: address_count },
    Part { name: "sram", kind: :device, size: 1 << 18 },
  ]
  expect board.wiring.windows == [
    Window { start: 0x1000, end: 0x2000, shift: position_of(1, 0) - 0x1000 },
    Window { start: 0x3000, end: 0x4000, shift: position_of(2, 0x10) - 0x3000 },
  ]
}

test "a pointer or a buffer has to be among its owner's addresses" {
  board = parse(sample)
  expect board.parse_pointer("sram:0x3_ffff") == position_of(2, 0x3_ffff)
  expect board.parse_buffer("axi:0+16E") == Range { start: position_of(1, 0), size: address_count }
  expect board.parse_pointer(each("sram:256K", "sram", "rom:0")) fails Mistake { .. }
  expect board.parse_buffer(each("main:1+4G", "axi:1+16E", "0+1")) fails Mistake { .. }
}

fn complaint(lines: Str) -> Text {
  _ = board_of(lines) catch e { return "{e.number}: {e.message}" }
  "none"
}

test complaint {
  ""                                 => "none"
  "cpu a"                            => "1: expected core, bridge, device or RANGE -> NAME:ADDRESS"
  "device a"                         => "1: expected device NAME SIZE"
  "core a 1 2"                       => "1: expected core NAME SIZE"
  "device a 0"                       => "1: a size can't be 0"
  "core a:b"                         => "1: a name has only letters, digits, _, . and -, and can't start with -"
  "core a; bridge a"                 => "2: a is already declared"
  "0+1 -> a:0; bridge a"             => "1: a window has to be under a core or a bridge"
  "device a 1; 0+1 -> a:0"           => "2: a window has to be under a core or a bridge"
  "bridge a; 0+1 -> b:0"             => "2: the board has nothing named 'b'"
  "bridge a; 0+1 -> a"               => "2: expected NAME:ADDRESS, but found 'a'"
  "core a; 0+1 -> a:0"               => "2: a is a core, and a window has to lead to a bridge or a device"
  "bridge a 16; 8+9 -> a:0"          => "2: a has no addresses above 0x0000_000f"
  "bridge a; 0+16E -> a:0"           => "none"
  "bridge a; 0+16E -> a:1"           => "2: this window shifts addresses beyond 64 bits"
  "bridge a; 4+4 -> a:0; 0+4 -> a:0" => "none"
  "bridge a; 4+4 -> a:0; 0+5 -> a:0" => "3: this window overlaps the one on line 2"
}

fn wrap_complaint(target: Str) -> Text { complaint("bridge wrap; 0+8K -> {target}") }

test wrap_complaint {
  "wrap:0"                             => "none"
  "wrap:0 wrap 1"                      => "none"
  "wrap:0\twrap  0x1_001 # odd"        => "none"
  "wrap:0 wrap 8K"                     => "none"
  "wrap:0 wrap 8193"                   => "2: a wrap can't be larger than its window"
  "wrap:0 wrap 0"                      => "2: a size can't be 0"
  "wrap:0 wrap 17E"                    => "2: 17E doesn't fit in 64 bits"
  "wrap:0 wrap -1"                     => "2: expected a number such as 4096, 0x1000 or 4K, but found '-1'"
  "wrap:0 wrap # 4K"                   => "2: expected NAME:ADDRESS wrap SIZE, but found 'wrap:0 wrap'"
  "wrap:0 wrap 4 K"                    => "2: expected NAME:ADDRESS wrap SIZE, but found 'wrap:0 wrap 4 K'"
  "wrap 4K"                            => "2: expected NAME:ADDRESS, but found 'wrap 4K'"
  "wrap:0xffff_ffff_ffff_f000 wrap 4K" => "none"
  "wrap:0xffff_ffff_ffff_f001 wrap 4K" => "2: this window shifts addresses beyond 64 bits"
  "wrap:0 wrap 1K; 7K+1 -> wrap:0"     => "3: this window overlaps the one on line 2"
}

test "a comment that ends with a lone CR doesn't hide the window after it" {
  expect complaint("core a 8; 0+4 -> ram:0 # low\r4+4 -> ram:4; device ram 8")
    == "2: a line has to end with LF or CR LF, but this one is broken by U+000D"
}

// Unicode ends a line at each of these, and so do some editors.
const usual_endings: List<Text> = ["\n", "\r\n"]
const odd_endings: List<Text> = ["\r", "\u{b}", "\u{c}", "\u{85}", "\u{2028}", "\u{2029}"]

const comments: List<Text> = ["", " ", "#", "\t# 5 µs — slow", " # 0+1 -> p0:0", " # core p0 # old"]

test "comments and line endings never make a file mean another board" (seed: u64) {
  var rng = random.new(seed), text = "", is_usual = true
  plain = random_model(seed).description()
  lines = plain.lines()
  for line in lines {
    is_odd = rng.below(lines.size) == 0
    if is_odd { is_usual = false }
    endings = if is_odd { odd_endings } else { usual_endings }
    text.add("{line}{comments[rng.below(comments.size)]}{endings[rng.below(endings.size)]}")
  }

  board = parse(text) catch _ {
    expect not is_usual
    return
  }

  expect board == parse(plain)
}
