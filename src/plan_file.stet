// Reads a plan, whose comments, lines, names and numbers are written as a board's are:
//
//     taken main:0x6000_0000+32K
//     buffer frame 128K align 64K in sram,dram for main copy
import ./board { Board }
import ./lines { BadLine, content_of, lines_of }
import ./notation { Mistake, check_name, parse_alignment, parse_size }
import ./phrases { flaw_sentence }
import ./plan { BufferKind, Plan, Request }

const request_form = "buffer NAME SIZE [align N] in DEVICE[,DEVICE...] for PARTY..."

pub fn parse(board: Board, text: Str) -> Plan fails BadLine {
  claim if succeeds { identical(result.board, board) }

  var plan = Plan.new(board), names = Set<Text>()
  for index, line in lines_of(text) {
    number = index + 1
    words = content_of(number, line).words().list()
    add_line(edit plan, edit names, board, words) catch e {
      fail BadLine { number, message: e.message }
    }
  }

  plan
}

fn add_line(edit plan: Plan, edit names: Set<Text>, board: Board, words: [Str]) {
  proved require identical(plan.board, board)
  claim identical(plan.board, board)

  match words {
    [] => {}
    ["taken", buffer] => {
      range = board.parse_buffer(buffer)
      plan.reserve(board, range) catch flaw {
        fail Mistake { message: flaw_sentence(board, flaw, proof_only(range)) }
      }
    }
    ["buffer", name, size, ..] => {
      check_name(name)
      if not names.add(name) {
        fail Mistake { message: "there's already a buffer named {name}" }
      }

      plan.requests.push(Request { name, kind: parse_kind(board, size, words[3..]) })
    }
    else => fail Mistake { message: "expected taken BUFFER or {request_form}" }
  }
}

fn parse_kind(board: Board, size: Str, terms: [Str]) -> BufferKind {
  (align, rest) = if terms is ["align", number, ..] { (number, terms[2..]) } else { ("1", terms) }
  ["in", devices, "for", _, ..] = rest else fail Mistake { message: "expected {request_form}" }
  BufferKind {
    size: parse_size(size),
    align: parse_alignment(align),
    devices: devices.split(',').map(device => find_device(board, device)),
    parties: rest[3..].map(party => board.find(party)),
  }
}

fn find_device(board: Board, name: Str) -> Int {
  part = board.find(name)
  kind = board.parts[part].kind
  if kind != :device {
    fail Mistake { message: "{name} is a {kind.name}, and a buffer has to be in a device" }
  }

  part
}
