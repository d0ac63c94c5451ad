// How numbers, ranges and names are written, in files, on the command line and in reports.

// The number of addresses that 64 bits can name.
pub const address_count: i128 = 0x1_0000_0000_0000_0000

// At least one address, starting at `start`. A range can hold 2^64, so these need more than a u64.
pub data Range { start: i128, size: i128 }

pub fn Range.end(self) -> i128 { @start + @size }

pub spec fn Range.holds(self, position: Int) -> Bool { @start <= position < @start + @size }

pub spec fn are_apart(a: Range, b: Range) -> Bool {
  a.start + a.size <= b.start or b.start + b.size <= a.start
}

pub Range is Shown {
  fn text(self) -> Text { "{hex(@start)}..{hex(@end() - 1)}" }
}

// A mistake in what the user wrote.
pub data Mistake { message: Text }

// Each is 1,024 times the one before.
const units = "KMGTPE"

// Reads a number from 0 to 2^64, such as 4096, 0x1000, 0x4000_0000 or 4K.
fn parse_number(text: Str) -> i128 {
  var digits = text, radix = 10, scale: i128 = 1
  if text.strip_prefix("0x") is some(rest) {
    digits = rest
    radix = 16
  } else if text.bytes.last() is some(last) and units.find(last) is some(unit) {
    digits = text[..text.size - 1]
    scale = 1 << (10 * (unit + 1))
  }

  if digits.is_empty() or digits.starts_with("_") or digits.ends_with("_") {
    fail not_a_number(text)
  }

  var number: i128 = 0
  for byte in digits.bytes {
    if byte == '_' { continue }
    digit = byte.to_digit(radix) else fail not_a_number(text)
    number = number * radix + scale * digit
    if number > address_count { fail Mistake { message: "{text} doesn't fit in 64 bits" } }
  }

  number
}

fn not_a_number(text: Str) -> Mistake {
  Mistake { message: "expected a number such as 4096, 0x1000 or 4K, but found '{text}'" }
}

pub fn parse_address(text: Str) -> i128 {
  address = parse_number(text)
  if address == address_count { fail Mistake { message: "{text} doesn't fit in 64 bits" } }
  address
}

pub fn parse_size(text: Str) -> i128 {
  size = parse_number(text)
  if size == 0 { fail Mistake { message: "a size can't be 0" } }
  size
}

// Only a power of two divides 2^64.
pub fn is_alignment(number: i128) -> Bool { number > 0 and address_count % number == 0 }

pub fn parse_alignment(text: Str) -> i128 {
  align = parse_number(text)
  if not is_alignment(align) {
    fail Mistake { message: "an alignment has to be a power of two, but found '{text}'" }
  }

  align
}

// Reads START+SIZE or FIRST..LAST. The caller checks that the range fits where it's used.
pub fn parse_range(text: Str) -> Range {
  if text.cut('+') is (start, some(size)) {
    return Range { start: parse_address(start), size: parse_size(size) }
  }

  (first, some(last)) = text.cut_text("..")
    else fail Mistake { message: "expected START+SIZE or FIRST..LAST, but found '{text}'" }

  start = parse_address(first)
  size = parse_address(last) + 1 - start
  if size <= 0 { fail Mistake { message: "{text} ends before it starts" } }
  Range { start, size }
}

pub spec fn in_hex(address: Int) -> [u8] {
  opaque
  "0x" + hex_groups(address, 0)
}

// The groups of an address's digits, from the highest down to `group`.
spec fn hex_groups(address: Int, group: Int) -> [u8] {
  decreases 4 - group

  if group < 0 or group >= 4 { return [] }
  upper = address / [1, 0x1_0000, 0x1_0000_0000, 0x1_0000_0000_0000][group]
  if group >= 2 and upper == 0 { return [] }
  hex_groups(address, group + 1)
    + four_digits(upper % 0x1_0000)
    + if group > 0 { ['_'] } else { [] }
}

spec fn four_digits(number: Int) -> [u8] {
  [digit(number / 0x1000), digit(number / 0x100), digit(number / 0x10), digit(number)]
}

spec fn digit(number: Int) -> u8 { "0123456789abcdef"[number.floor_mod(16)] }

// Writes an address in groups of four digits, with at least two groups.
pub fn hex(address: i128) -> Text {
  claim result == in_hex(address)

  bits = u64(address)
  groups = max(2, bits.bit_width().ceil_div(16))
  prove groups == if bits < 1 << 32 { 2 } else if bits < 1 << 48 { 3 } else { 4 }
  var text = "0x"
  for group in reverse 0..groups {
    invariant text == "0x" + hex_groups(address, group)

    number = (bits >> (16 * group)) & 0xffff
    prove number
        == address / [1, 0x1_0000, 0x1_0000_0000, 0x1_0000_0000_0000][group] % 0x1_0000 by {
      cases group
    }

    digits = number.hex(4)
    prove digits == four_digits(number)
    text.add(digits)
    if group > 0 { text.push('_') }
  }

  text
}

// Writes a size in the largest unit that divides it, or else as a plain number.
pub fn size_text(size: i128) -> Text {
  for unit in reverse 0..units.size {
    scale = 1 << (10 * (unit + 1))
    if size % scale == 0 { return "{size / scale}{units[unit..unit + 1]}" }
  }

  "{size}"
}

const name_bytes = ascii_set_where(c => c is 'a'..='z' | 'A'..='Z' | '0'..='9' | '_' | '-' | '.')

pub fn check_name(name: Str) {
  if not name.bytes.all(byte => name_bytes.has(byte)) or name.starts_with("-") {
    fail Mistake { message: "a name has only letters, digits, _, . and -, and can't start with -" }
  }
}
