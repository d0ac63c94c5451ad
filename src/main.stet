// The command line: reads the board's file, asks one question of it, and prints the answer.
import cli
import io
import system
import ./board { Board }
import ./board_file
import ./commands { Answer }
import ./notation { Mistake }
import ./plan_file
import ./lines { BadLine }

// Composes a board's address windows, and finds who sees which address.
// A POINTER is NAME:ADDRESS, as in main:0x2000_0000.
// A BUFFER is NAME:START+SIZE or NAME:FIRST..LAST, as in main:0x2000_0000+4K.
data Options { board: cli.File, command: Command }

type Command =
  // list what each address reaches, for these parts or every core
  | map(parties: List<Text>, MapOptions)
  | trace(pointer: Text)                   // show each window that a pointer passes through
  | translate(pointer: Text, party: Text)  // give the address at which PARTY sees the same byte
  | locate(buffer: Text)                   // show where a buffer appears to every part
  | share(buffer: Text, parties: Parties)  // say whether these parts all see a buffer in one piece
  | common(parties: Parties)               // list the ranges that these parts can all share
  | place(plan: cli.File)                  // find a place for each buffer in a plan's file

type Parties = List<Text> where it.size > 0

data MapOptions {
  unfold: Size = 16,  // spell out a mirror that takes up to this many routes
}

MapOptions is cli.Cli { unfold as "--unfold N" }
Options is cli.Cli { board as "BOARD", command as "COMMAND" }

fn answer(board: Board, command: Command) -> Answer {
  match command {
    :map(parties, options) => commands.map(board, parties, options.unfold)
    :trace(pointer) => commands.trace_pointer(board, pointer)
    :translate(pointer, party) => commands.translate(board, pointer, party)
    :locate(buffer) => commands.locate(board, buffer)
    :share(buffer, parties) => commands.share(board, buffer, parties)
    :common(parties) => commands.common(board, parties)
    :place(file) => {
      text = io.read_text(file.path())
      plan = plan_file.parse(board, text) catch line { fail mistake_in(file, line) }
      commands.place(board, plan)
    }
  }
}

fn mistake_in(file: cli.File, line: BadLine) -> Mistake {
  Mistake { message: "{file.text()}:{line.number}: {line.message}" }
}

// Returns whether the answer is a good one.
fn run(options: Options) -> Bool {
  board = board_file.parse(io.read_text(options.board.path())) catch BadLine(line) {
    fail mistake_in(options.board, line)
  }

  found = answer(board, options.command)
  io.with_stdout(add => add(found.text))
  found.is_good
}

fn main() -> u8 {
  options = cli.read<Options>("whosees") catch e { return cli.report(e) }
  is_good = run(options) catch e {
    message = match e {
      Mistake(mistake) => mistake.message
      io.Error(reason) => reason.unquoted()
    }

    return io.report(2, "whosees: {system.unquoted_line(message)}")
  }

  if is_good { 0 } else { 1 }
}
