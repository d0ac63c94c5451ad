import ./board_file
import ./commands

const description = """
  core cpu 64
    0+16 -> ram:0
    16+16 -> ram:0
    32+8 -> bus:0
  bridge bus
    0+4 -> bus:0
  device ram 16
  device for 8
  """

fn placed(text: Str) -> Text {
  board = board_file.parse(description)
  commands.place(board, parse(board, text)).text
}

// Returns the complaint about a line that comes third.
fn complaint(line: Str) -> Text {
  _ = placed("buffer first 1 in ram for cpu\n\n{line}\nnonsense") catch e {
    expect e.number == 3
    return e.message
  }

  panic("the last line is always a mistake")
}

test "a plan is spaced, commented and ended as a board is" {
  expect placed(
    "\u{feff}# two\r\n\ttaken  cpu:0x1_0..17 # low\r\n\r\n buffer\ta 0x4 in ram for cpu#a"
  ) == "a is ram:0x0000_0002..0x0000_0005\n  cpu  0x0000_0002..0x0000_0005\n"
  expect complaint("# hidden\rtaken ram:0+1")
    == "a line has to end with LF or CR LF, but this one is broken by U+000D"
}

test "a plan with no buffers prints nothing" {
  expect placed(each("", "# nothing\n", "taken ram:0+4\ntaken cpu:2+4\n")) == ""
}

test "a name may be one of the plan's own words" {
  expect placed("buffer align 1 align 1 in for for for")
    == "align is for:0x0000_0000..0x0000_0000\n  for  0x0000_0000..0x0000_0000\n"
}

test "a line that can't be read is a mistake" {
  expect complaint(each("free ram:0+1", "taken", "taken ram:0+1 ram:2+1", "buffer a"))
    == "expected taken BUFFER or {request_form}"
  terms = each("", "in ram", "in ram for", "for cpu", "align in ram for cpu", "in ram, ram for cpu")
  expect complaint("buffer a 1 {terms}") == "expected {request_form}"
}

test "a buffer needs a new name, a size, devices and known parties" {
  expect complaint("buffer first 1 in ram for cpu") == "there's already a buffer named first"
  expect complaint("buffer {each("-a", "a:b")} 1 in ram for cpu").starts_with("a name has only")
  expect complaint("buffer a 0 in ram for cpu") == "a size can't be 0"
  expect complaint("buffer a 1 in ram,rom for cpu") == "the board has nothing named 'rom'"
  expect complaint("buffer a 1 in ram, for cpu") == "the board has nothing named ''"
  expect complaint("buffer a 1 in ram for cpu gpu") == "the board has nothing named 'gpu'"
  expect complaint("buffer a 1 in ram,bus for cpu")
    == "bus is a bridge, and a buffer has to be in a device"
}

test "an alignment has to be a power of two" {
  align = each("0", "3", "24", "3K", "15E")
  expect complaint("buffer a 1 align {align} in ram for cpu")
    == "an alignment has to be a power of two, but found '{align}'"
  expect placed("buffer a 1 align 16E in ram for cpu").starts_with("a is ram:0x0000_0000..")
}

test "a taken buffer is refused for the reason that locate gives" {
  buffer = each("cpu:8+17", "cpu:31+2", "cpu:36+1", "cpu:40+1")
  located = commands.locate(board_file.parse(description), buffer)
  expect not located.is_good and "{complaint("taken {buffer}")}\n" == located.text
  expect complaint("taken ram:8+9") == "ram has no addresses above 0x0000_000f"
}
