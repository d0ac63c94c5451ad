// These tests run the real main on a simulated machine.
import server/scenarios { CommandResult, run_command }
import ./helpers { with_line_breaks }

const kestrel: Str = embed "../examples/kestrel.board"
const kestrel_plan: Str = embed "../examples/kestrel.plan"

// The bridge steps an address down by 4K until it's low enough, so 4K of RAM fills all 64 bits.
const mirrored = """
  core cpu
    0+16E -> bus:0
  bridge bus
    0+4K -> ram:0
    4K..0xffff_ffff_ffff_ffff -> bus:0
  device ram 4K
  """

// `a` sees the RAM through aliases that overlap, and its first takes two routes.
const overlapping = """
  core a 256
    0+16 -> ram:0
    16+24 -> bus:0
    64+40 -> ram:24
    128+8 -> ram:4
    136+8 -> tcm:0
  core b 256
    0+8 -> tcm:0
    8+60 -> ram:0
  bridge bus 24
    0+24 -> ram:16
  device tcm 8
  device ram 64
  """

const wrapping = """
  core main 4G
    0x2000_0000+256K -> sram:0 wrap 64K
  core copy 1M
    0x4_0000+128K -> bus:0x100
  bridge bus 1M
    0x100+100K -> sram:0x4000 wrap 48K   # the third repeat is cut short
  device sram 64K
  """

const broken = "core a; 0+1 -> b:0"

// The core sees nine devices and a loop directly, and again through `debug`.
fn debugged() -> Text {
  var text = "core cpu 128K\n0+64K -> bus:0\n64K+64K -> debug:0\nbridge debug\n0+64K -> bus:0\n"
  text.add("bridge bus\n40K+4K -> back:0\n")
  for i in 0..9 { text.add("{4 * i}K+2K -> d{i}:0\n") }
  for i in 0..9 { text.add("device d{i} 2K\n") }
  text + "bridge back\n0+4K -> bus:40K\n"
}

// Runs `whosees a.board QUESTION` on a new machine, whose files are a.board and a.plan.
fn ask(board: Str, question: Str, plan: Str = "") -> CommandResult {
  description = with_line_breaks(board)
  files: List<(Str, [u8])> = [("a.board", description.bytes), ("a.plan", plan.bytes)]
  var outcome = CommandResult { exit_code: 0 }
  scenarios.run(main, autostart: false, files: files, () => {
    outcome = run_command("a.board {question}")
  })

  outcome
}

fn place(board: Str, plan: Str) -> CommandResult { ask(board, "place a.plan", plan) }

fn prints(exit_code: u8, lines: Str) -> CommandResult {
  CommandResult { exit_code, stdout: "{lines}\n" }
}

fn complains(message: Str) -> CommandResult {
  CommandResult { exit_code: 2, stderr: "whosees: {message}\n" }
}

// ---- Mistakes that any command reports ----

test "a mistake in the board or the question exits with 2" with scenarios {
  expect ask(broken, "trace a:0") == complains("a.board:2: the board has nothing named 'b'")
  expect ask(kestrel, "trace main:4G") == complains("main has no addresses above 0xffff_ffff")
  expect ask("bridge a", "map") == complains("the board has no cores, so name a part to map")
  expect ask(kestrel, "").exit_code == 2
}

test "a board that can't be read exits with 2" with scenarios {
  scenarios.run(main, autostart: false, () => {
    expect run_command("absent trace a:0") == complains("absent: no such file or folder")
  })
}

test "a wrap of nothing, or of more than its window, is a mistake on its line" with scenarios {
  expect ask("core main 4G; 0+64K -> sram:0 wrap 0; device sram 64K", "map")
    == complains("a.board:2: a size can't be 0")
  expect ask("device sram 256K; core main 4G; 0+64K -> sram:0 wrap 128K", "map")
    == complains("a.board:3: a wrap can't be larger than its window")
}

test "two windows that overlap are a mistake on the later line" with scenarios {
  board = """
    core cpu 64K
      4K+4K -> ram:0
      # one byte too long
      0+4097 -> ram:0
    device ram 8K
    """
  expect ask(board, "map") == complains("a.board:4: this window overlaps the one on line 2")
}

// ---- map ----

test "map shows aliases, holes and loops, and exits with 1 for a loop" with scenarios {
  expect ask(kestrel, "map sensor sram") == prints(1, """
    core sensor
      0x0000_0000..0x0000_7fff   32K  device  scratch:0x0000_0000..0x0000_7fff through sensor_bus
      0x0000_8000..0x0007_ffff  480K  hole    at sensor_bus:0x0000_8000..0x0007_ffff
      0x0008_0000..0x000a_ffff  192K  device  sram:0x0001_0000..0x0003_ffff through sensor_bus, axi
      0x000b_0000..0x000e_ffff  256K  hole    at sensor_bus:0x000b_0000..0x000e_ffff
      0x000f_0000..0x000f_ffff   64K  loop    forever through sensor_bus, axi
      0x0010_0000..0x00ff_ffff   15M  hole    at sensor:0x0010_0000..0x00ff_ffff

    device sram
      0x0000_0000..0x0003_ffff  256K  device  sram:0x0000_0000..0x0003_ffff
    """)
  every_core = ask(kestrel, "map").stdout
  expect every_core == ask(kestrel, "map main sensor copy").stdout
  expect every_core.contains(
    "alias   sram:0x0000_0000..0x0003_ffff through axi, also at 0x2000_0000\n"
  )
  expect ask(kestrel, "map copy").exit_code == 0
}

test "map folds a mirror that's too long to spell out" with scenarios {
  expect ask(mirrored, "map") == prints(0, """
    core cpu
      0x0000_0000..0x0000_0fff                            4K  device  ram:0x0000_0000..0x0000_0fff through bus
      0x0000_1000..0xffff_ffff_ffff_ffff  18014398509481980K  mirror  of 0x0000_0000..0x0000_0fff, over and over
    """)
  expect ask(kestrel, "map main --unfold 0").stdout
    .contains("0x6000_0000..0x6003_ffff      256K  mirror  of 0x2000_0000..0x2003_ffff\n")
}

test "map reports a mirror's loops, with the bridges that lead to them" with scenarios {
  expect ask(debugged(), "trace cpu:104K").stdout
    .ends_with("cpu:0x0001_a000 loops forever through debug, bus, back\n")
  mapped = ask(debugged(), "map")
  expect mapped.exit_code == 1 and mapped.stdout.ends_with("""
      0x0001_0000..0x0001_9fff  40K  mirror  of 0x0000_0000..0x0000_9fff
      0x0001_a000..0x0001_afff   4K  loop    forever through debug, bus, back
      0x0001_b000..0x0001_ffff  20K  mirror  of 0x0000_b000..0x0000_ffff

    """)
  expect ask(debugged(), "map --unfold 0").stdout
    .ends_with("64K  mirror  of 0x0000_0000..0x0000_ffff, with loops through debug, bus, back\n")
}

test "map shows a window's repeats as aliases, each with its holes and loops" with scenarios {
  expect ask(wrapping, "map main") == prints(0, """
    core main
      0x0000_0000..0x1fff_ffff      512M  hole    at main:0x0000_0000..0x1fff_ffff
      0x2000_0000..0x2000_ffff       64K  device  sram:0x0000_0000..0x0000_ffff
      0x2001_0000..0x2001_ffff       64K  alias   sram:0x0000_0000..0x0000_ffff, also at 0x2000_0000
      0x2002_0000..0x2002_ffff       64K  alias   sram:0x0000_0000..0x0000_ffff, also at 0x2000_0000
      0x2003_0000..0x2003_ffff       64K  alias   sram:0x0000_0000..0x0000_ffff, also at 0x2000_0000
      0x2004_0000..0xffff_ffff  3669760K  hole    at main:0x2004_0000..0xffff_ffff
    """)
  looping = "core main 64K; 0+24K -> wrap:0x1000 wrap 12K; "
    + "bridge wrap 64K; 0x1000+8K -> uart:0; 0x3000+4K -> back:0; "
    + "bridge back 4K; 0+4K -> wrap:0x3000; device uart 4K"
  expect ask(looping, "map") == prints(1, """
    core main
      0x0000_0000..0x0000_0fff   4K  device  uart:0x0000_0000..0x0000_0fff through wrap
      0x0000_1000..0x0000_1fff   4K  hole    at uart:0x0000_1000..0x0000_1fff through wrap
      0x0000_2000..0x0000_2fff   4K  loop    forever through wrap, back
      0x0000_3000..0x0000_3fff   4K  alias   uart:0x0000_0000..0x0000_0fff through wrap, also at 0x0000_0000
      0x0000_4000..0x0000_4fff   4K  hole    at uart:0x0000_1000..0x0000_1fff through wrap
      0x0000_5000..0x0000_5fff   4K  loop    forever through wrap, back
      0x0000_6000..0x0000_ffff  40K  hole    at main:0x0000_6000..0x0000_ffff
    """)
}

test "map names the bridges of each wrapping window's own loops" with scenarios {
  one_loop = "device ram 4K; bridge bus; 0+4K -> ram:0; 4K+4K -> bus:4K; "
    + "core cpu 4G; 0G+1G -> bus:0 wrap 8K; 1G+1G -> bus:0 wrap 8K"
  expect ask(one_loop, "map") == prints(1, """
    core cpu
      0x0000_0000..0x0000_0fff        4K  device  ram:0x0000_0000..0x0000_0fff through bus
      0x0000_1000..0x0000_1fff        4K  loop    forever through bus
      0x0000_2000..0x3fff_ffff  1048568K  mirror  of 0x0000_0000..0x0000_1fff, over and over, with loops through bus
      0x4000_0000..0x4000_0fff        4K  alias   ram:0x0000_0000..0x0000_0fff through bus, also at 0x0000_0000
      0x4000_1000..0x4000_1fff        4K  loop    forever through bus
      0x4000_2000..0x7fff_ffff  1048568K  mirror  of 0x4000_0000..0x4000_1fff, over and over, with loops through bus
      0x8000_0000..0xffff_ffff        2G  hole    at cpu:0x8000_0000..0xffff_ffff
    """)
  two_loops = "device ram 12K; bridge bus; 0+4K -> ram:0; 4K+4K -> east:0; 8K+4K -> ram:4K; "
    + "12K+4K -> west:0; 16K+4K -> ram:8K; bridge east; 0+4K -> bus:4K; "
    + "bridge west; 0+4K -> bus:12K; core cpu 3G; 0G+1G -> bus:0K wrap 8K; "
    + "1G+1G -> bus:8K wrap 8K; 2G+1G -> bus:16K wrap 8K"
  expect ask(two_loops, "map") == prints(1, """
    core cpu
      0x0000_0000..0x0000_0fff        4K  device  ram:0x0000_0000..0x0000_0fff through bus
      0x0000_1000..0x0000_1fff        4K  loop    forever through bus, east
      0x0000_2000..0x3fff_ffff  1048568K  mirror  of 0x0000_0000..0x0000_1fff, over and over, with loops through bus, east
      0x4000_0000..0x4000_0fff        4K  device  ram:0x0000_1000..0x0000_1fff through bus
      0x4000_1000..0x4000_1fff        4K  loop    forever through bus, west
      0x4000_2000..0x7fff_ffff  1048568K  mirror  of 0x4000_0000..0x4000_1fff, over and over, with loops through bus, west
      0x8000_0000..0x8000_0fff        4K  device  ram:0x0000_2000..0x0000_2fff through bus
      0x8000_1000..0x8000_1fff        4K  hole    at bus:0x0000_5000..0x0000_5fff
      0x8000_2000..0xbfff_ffff  1048568K  mirror  of 0x8000_0000..0x8000_1fff, over and over
    """)
}

test "a mirror row's bridges are in the order first passed, from its lowest loop up"
    with scenarios {
  board = """
    core cpu 24K
      0+12K -> bus:0
      12K+12K -> debug:0
    bridge east
      0+4K -> bus:8K
    bridge west
      0+4K -> bus:4K
    bridge bus
      0+4K -> ram:0
      4K+4K -> west:0
      8K+4K -> east:0
    bridge debug
      0+12K -> bus:0
    device ram 4K
    """
  expect ask(board, "map --unfold 0") == prints(1, """
    core cpu
      0x0000_0000..0x0000_0fff   4K  device  ram:0x0000_0000..0x0000_0fff through bus
      0x0000_1000..0x0000_1fff   4K  loop    forever through bus, west
      0x0000_2000..0x0000_2fff   4K  loop    forever through bus, east
      0x0000_3000..0x0000_5fff  12K  mirror  of 0x0000_0000..0x0000_2fff, with loops through debug, bus, west, east
    """)
}

test "map doesn't report a loop that no core reaches" with scenarios {
  board = "core cpu 4K; 0+4K -> bus:0; bridge bus 8K; 0+4K -> ram:0; 4K+4K -> bus:4K; device ram 4K"
  expect ask(board, "map") == prints(0, """
    core cpu
      0x0000_0000..0x0000_0fff  4K  device  ram:0x0000_0000..0x0000_0fff through bus
    """)
}

// ---- trace ----

test "trace shows a pointer's windows, and where it ends" with scenarios {
  expect ask(kestrel, "trace sensor:0x8_0010") == prints(0, """
    sensor:0x0008_0010      -> sensor_bus:0x0008_0010  by the window 0x0000_0000..0x000f_ffff
    sensor_bus:0x0008_0010  -> axi:0x8001_0010         by the window 0x0008_0000..0x000a_ffff
    axi:0x8001_0010         -> sram:0x0001_0010        by the window 0x8000_0000..0x8003_ffff
    sensor:0x0008_0010 reaches sram:0x0001_0010 through sensor_bus, axi
    """)
  expect ask(kestrel, "trace main:0x2800_0000") == prints(1, """
    main:0x2800_0000        -> axi:0x8800_0000         by the window 0x2000_0000..0x3fff_ffff
    axi:0x8800_0000         -> sensor_bus:0x000f_0000  by the window 0x8800_0000..0x8800_ffff
    sensor_bus:0x000f_0000  -> axi:0x8800_0000         by the window 0x000f_0000..0x000f_ffff
    main:0x2800_0000 loops forever through axi, sensor_bus
    """)
  expect ask(kestrel, "trace main:1M")
    == prints(1, "main:0x0010_0000 falls into a hole at main:0x0010_0000")
  expect ask(mirrored, "trace bus:0x1234_5678") == prints(0, """
    bus:0x1234_5678  -> bus:0x1234_4678  by the window 0x0000_1000..0xffff_ffff_ffff_ffff
    ...              -> bus:0x0000_0678  by windows above, again
    bus:0x0000_0678  -> ram:0x0000_0678  by the window 0x0000_0000..0x0000_0fff
    bus:0x1234_5678 reaches ram:0x0000_0678 through bus
    """)
}

test "a pass through a wrapping window is one step, which names it as declared" with scenarios {
  expect ask(wrapping, "trace copy:0x5_8010") == prints(0, """
    copy:0x0005_8010  -> bus:0x0001_8110   by the window 0x0004_0000..0x0005_ffff
    bus:0x0001_8110   -> sram:0x0000_4010  by the window 0x0000_0100..0x0001_90ff wrap 48K
    copy:0x0005_8010 reaches sram:0x0000_4010 through bus
    """)
  expect ask("core a; 0+4K -> ram:0 wrap 0x1000; device ram 1K", "trace a:1K") == prints(1, """
    a:0x0000_0400  -> ram:0x0000_0400  by the window 0x0000_0000..0x0000_0fff wrap 4K
    a:0x0000_0400 falls into a hole at ram:0x0000_0400
    """)
}

test "trace names a wrapping window once, even if it comes back to another repeat" with scenarios {
  board = """
    core c
      0+4K -> bus:0
    bridge bus
      0+8K -> side:0 wrap 4K
      16K+4K -> ram:0
    bridge side
      0+2K -> bus:6K
      2K+2K -> bus:16K
    device ram 4K
    """
  expect ask(board, "trace c:0") == prints(0, """
    c:0x0000_0000     -> bus:0x0000_0000   by the window 0x0000_0000..0x0000_0fff
    bus:0x0000_0000   -> side:0x0000_0000  by the window 0x0000_0000..0x0000_1fff wrap 4K
    side:0x0000_0000  -> bus:0x0000_1800   by the window 0x0000_0000..0x0000_07ff
    ...               -> side:0x0000_0800  by windows above, again
    side:0x0000_0800  -> bus:0x0000_4000   by the window 0x0000_0800..0x0000_0fff
    bus:0x0000_4000   -> ram:0x0000_0000   by the window 0x0000_4000..0x0000_4fff
    c:0x0000_0000 reaches ram:0x0000_0000 through bus, side
    """)
}

// ---- translate ----

test "translate gives a byte's addresses, or says why there are none" with scenarios {
  expect ask(kestrel, "translate main:0x2001_0040 copy") == prints(0, "copy:0x0003_0040")
  expect ask(kestrel, "translate copy:0x40 main") == prints(0, """
    main:0x2002_0040
    also main:0x4009_0040
    also main:0x6002_0040
    """)
  expect ask(kestrel, "translate main:0x2000_0000 sensor") == prints(
    1,
    "main:0x2000_0000 reaches sram:0x0000_0000 through axi, but sensor doesn't see that byte",
  )
  expect ask(kestrel, "translate sensor:0xf_0000 main")
    == prints(1, "sensor:0x000f_0000 loops forever through sensor_bus, axi")
  expect ask(kestrel, "translate main:0 gpu") == complains("the board has nothing named 'gpu'")
  expect ask(mirrored, "translate ram:5 cpu").stdout
    .ends_with("also cpu:0x0000_7005\nand at higher addresses too\n")
}

test "a pointer may lie in any repeat" with scenarios {
  expect ask(wrapping, "translate main:0x2003_4fff copy") == prints(0, """
    copy:0x0004_0fff
    also copy:0x0004_cfff
    also copy:0x0005_8fff
    """)
  topmost = "core main 64K; 0+16K -> bus:0xffff_ffff_ffff_f000 wrap 4K; "
    + "bridge bus; 0xffff_ffff_ffff_f000+4K -> rom:0; device rom 4K"
  expect ask(topmost, "translate main:0x3ffc rom") == prints(0, "rom:0x0000_0ffc")
}

test "translate lists a byte's eight lowest addresses, and says if there's a ninth" with scenarios {
  board = "core cpu 256; 0+134 -> ram:0 wrap 16; device ram 16"
  expect ask(board, "translate ram:5 cpu") == prints(0, """
    cpu:0x0000_0005
    also cpu:0x0000_0015
    also cpu:0x0000_0025
    also cpu:0x0000_0035
    also cpu:0x0000_0045
    also cpu:0x0000_0055
    also cpu:0x0000_0065
    also cpu:0x0000_0075
    and at higher addresses too
    """)
}

// ---- locate and share ----

test "locate shows a buffer as each core, bridge and device sees it" with scenarios {
  expect ask(kestrel, "locate sensor:0x100..0x1ff") == prints(0, """
    sensor:0x0000_0100..0x0000_01ff is scratch:0x0000_0100..0x0000_01ff
      main        0x4000_0100..0x4000_01ff
      sensor      0x0000_0100..0x0000_01ff
      copy        doesn't see the byte at sensor:0x0000_0100
      axi         doesn't see the byte at sensor:0x0000_0100
      sensor_bus  0x0000_0100..0x0000_01ff
      flash       doesn't see the byte at sensor:0x0000_0100
      sram        doesn't see the byte at sensor:0x0000_0100
      dram        doesn't see the byte at sensor:0x0000_0100
      scratch     0x0000_0100..0x0000_01ff
    """)
  expect ask(kestrel, "locate sensor:0xf_0000+1")
    == prints(1, "sensor:0x000f_0000 loops forever through sensor_bus, axi")
}

test "share says yes only if every party sees the buffer in one piece" with scenarios {
  expect ask(kestrel, "share main:0x2001_0000+4K sensor copy") == prints(0, """
    main:0x2001_0000..0x2001_0fff is sram:0x0001_0000..0x0001_0fff
      sensor  0x0008_0000..0x0008_0fff
      copy    0x0003_0000..0x0003_0fff
    shareable
    """)
  expect ask(kestrel, "share main:0x2001_f000+8K sensor copy") == prints(1, """
    main:0x2001_f000..0x2002_0fff is sram:0x0001_f000..0x0002_0fff
      sensor  0x0008_f000..0x0009_0fff
      copy    sees every byte, but not contiguously
    not shareable
    """)
  expect ask(kestrel, "share copy:0x1_ffff+2 sensor") == prints(1, """
    copy:0x0001_ffff..0x0002_0000 is sram:0x0003_ffff..0x0003_ffff, then sram:0x0000_0000..0x0000_0000
      sensor  doesn't see the byte at copy:0x0002_0000
    not shareable
    """)
  expect ask(kestrel, "share main:0x2003_ffff+2 copy")
    == prints(1, "not shareable: main:0x2004_0000 falls into a hole at axi:0x8004_0000")
  expect ask(mirrored, "share cpu:0+16E bus")
    == prints(1, "not shareable: cpu:0x0000_0000 and cpu:0x0000_1000 are the same byte")
  expect ask(kestrel, "share main:0+1").exit_code == 2
  expect ask(kestrel, "share main:1M+1 gpu") == complains("the board has nothing named 'gpu'")
}

// `dma` has three windows with these terms, and `iommu` shows four pages from `first_page`.
fn paged(first_page: Int, terms: Str) -> Text {
  var text = "device ram 32K; bridge iommu; "
  for i in 0..4 { text.add("{4 * i}K+4K -> ram:{4 * (first_page + i)}K; ") }
  text + "core dma; 0K+{terms}; 128K+{terms}; 256K+{terms}"
}

test "a buffer that several aliases nearly show is found where it's whole" with scenarios {
  wraps = "64K -> iommu:0 wrap 16K"
  board = "{paged(0, wraps)}; 1M+32K -> ram:0"
  question = "share ram:0+17K dma"
  expect ask(board, question) == prints(0, """
    ram:0x0000_0000..0x0000_43ff is ram:0x0000_0000..0x0000_43ff
      dma  0x0010_0000..0x0010_43ff
    shareable
    """)
  expect ask(board, "locate ram:0+17K") == prints(0, """
    ram:0x0000_0000..0x0000_43ff is ram:0x0000_0000..0x0000_43ff
      ram    0x0000_0000..0x0000_43ff
      iommu  doesn't see the byte at ram:0x0000_4000
      dma    0x0010_0000..0x0010_43ff
    """)
  expect ask(paged(0, "16K -> iommu:0") + "; 1M+4K -> ram:16K", question) == prints(1, """
    ram:0x0000_0000..0x0000_43ff is ram:0x0000_0000..0x0000_43ff
      dma  sees every byte, but not contiguously
    not shareable
    """)
  expect ask("{board}; 192K+4K -> ram:16K", question) == prints(0, """
    ram:0x0000_0000..0x0000_43ff is ram:0x0000_0000..0x0000_43ff
      dma  0x0002_c000..0x0003_03ff
    shareable
    """)
  expect ask("{paged(1, wraps)}; 1M+32K -> ram:0; 252K+4K -> ram:0", question) == prints(0, """
    ram:0x0000_0000..0x0000_43ff is ram:0x0000_0000..0x0000_43ff
      dma  0x0003_f000..0x0004_33ff
    shareable
    """)
}

test "a buffer that's longer than a repeat has the same byte twice" with scenarios {
  board = "core cpu 256; 0+134 -> ram:0 wrap 16; device ram 16"
  expect ask(board, "share cpu:8+17 cpu")
    == prints(1, "not shareable: cpu:0x0000_0008 and cpu:0x0000_0018 are the same byte")
}

test "a buffer in two devices is found where a last repeat meets the next window" with scenarios {
  board = """
    core a 256
      0+16 -> x:0
      16+16 -> y:0
    core b 256
      0+16 -> y:0
      64+48 -> x:0 wrap 16
      112+8 -> y:0
    core c 256
      0+16 -> y:0
      16+16 -> x:0
    device x 16
    device y 16
    """
  expect ask(board, "locate a:12+8") == prints(0, """
    a:0x0000_000c..0x0000_0013 is x:0x0000_000c..0x0000_000f, then y:0x0000_0000..0x0000_0003
      a  0x0000_000c..0x0000_0013
      b  0x0000_006c..0x0000_0073
      c  sees every byte, but not contiguously
      x  doesn't see the byte at a:0x0000_0010
      y  doesn't see the byte at a:0x0000_000c
    """)
}

// ---- common ----

test "common lists the ranges that can't grow, even if they touch or overlap" with scenarios {
  expect ask(kestrel, "common main sensor copy") == prints(0, """
    sram:0x0001_0000..0x0001_ffff is 64K
      main    0x2001_0000..0x2001_ffff
      sensor  0x0008_0000..0x0008_ffff
      copy    0x0003_0000..0x0003_ffff
    sram:0x0002_0000..0x0003_ffff is 128K
      main    0x2002_0000..0x2003_ffff
      sensor  0x0009_0000..0x000a_ffff
      copy    0x0000_0000..0x0001_ffff
    """)
  expect ask(overlapping, "common b a") == prints(0, """
    tcm:0x0000_0000..0x0000_0007 is 8
      b  0x0000_0000..0x0000_0007
      a  0x0000_0088..0x0000_008f
    ram:0x0000_0000..0x0000_0027 is 40
      b  0x0000_0008..0x0000_002f
      a  0x0000_0000..0x0000_0027
    ram:0x0000_0018..0x0000_003b is 36
      b  0x0000_0020..0x0000_0043
      a  0x0000_0040..0x0000_0063
    """)
  expect ask(mirrored, "common cpu")
    == prints(0, "ram:0x0000_0000..0x0000_0fff is 4K\n  cpu  0x0000_0000..0x0000_0fff")
  expect ask(kestrel, "common copy scratch") == prints(1, "nothing in common")
  expect ask(kestrel, "common main gpu") == complains("the board has nothing named 'gpu'")
  expect ask(kestrel, "common").exit_code == 2
}

// ---- place ----

test "the example plan is placed as README.md shows" with scenarios {
  expect place(kestrel, kestrel_plan) == prints(1, """
    frame is sram:0x0002_0000..0x0003_ffff
      main  0x2002_0000..0x2003_ffff
      copy  0x0000_0000..0x0001_ffff
    log doesn't fit: the longest free range is 64K
    """)
}

test "place exits with 0 if every buffer fits" with scenarios {
  expect place(kestrel, "buffer ring 4K in sram for main")
    == prints(0, "ring is sram:0x0000_0000..0x0000_0fff\n  main  0x2000_0000..0x2000_0fff")
  expect place(kestrel, "taken sram:0+4K") == CommandResult { exit_code: 0 }
}

test "place avoids what's taken from any viewpoint, and carries on past a misfit" with scenarios {
  plan = """
    taken main:0x6000_0000+32K   # main's data, by its uncached address
    buffer samples 96K align 32K in sram for sensor copy
    buffer frame 128K align 64K in sram,dram for main copy
    buffer log 64K in dram,sram for main sensor

    buffer mailbox 32K in sram,scratch for main sensor
    buffer stack 32K in sram,flash for main
    taken sensor:0x8_0000..0x8_7fff
    """
  expect place(kestrel, plan) == prints(1, """
    samples is sram:0x0002_0000..0x0003_7fff
      sensor  0x0009_0000..0x000a_7fff
      copy    0x0000_0000..0x0001_7fff
    frame is dram:0x0000_0000..0x0001_ffff
      main  0x3000_0000..0x3001_ffff
      copy  0x8000_0000..0x8001_ffff
    log doesn't fit: the longest free range is 32K
    mailbox is sram:0x0001_8000..0x0001_ffff
      main    0x2001_8000..0x2001_ffff
      sensor  0x0008_8000..0x0008_ffff
    stack is sram:0x0000_8000..0x0000_ffff
      main  0x2000_8000..0x2000_ffff
    """)
}

test "a taken buffer may lie in any repeat" with scenarios {
  plan = """
    taken main:0x2002_4000+4K
    buffer ring 8K align 8K in sram for main copy
    buffer frame 64K in sram for main copy
    """
  expect place(wrapping, plan) == prints(1, """
    ring is sram:0x0000_6000..0x0000_7fff
      main  0x2000_6000..0x2000_7fff
      copy  0x0004_2000..0x0004_3fff
    frame doesn't fit: the longest free range is 32K
    """)
}

test "place aligns each party's lowest address for the whole buffer" with scenarios {
  offset = """
    core a 256
      4+16 -> ram:0
      64+64 -> ram:0
    core b 256
      1+64 -> ram:0
    device ram 64
    device rom 16
    """
  plan = """
    buffer both 4 align 2 in ram for a b
    buffer small 4 align 16 in ram for a
    buffer wide 8 align 16 in ram for a
    buffer gap 12 in ram for b ram
    buffer unseen 1 in rom for a
    """
  expect place(offset, plan) == prints(1, """
    both doesn't fit: the longest free range is 64
    small is ram:0x0000_000c..0x0000_000f
      a  0x0000_0010..0x0000_0013
    wide is ram:0x0000_0010..0x0000_0017
      a  0x0000_0050..0x0000_0057
    gap is ram:0x0000_0000..0x0000_000b
      b    0x0000_0001..0x0000_000c
      ram  0x0000_0000..0x0000_000b
    unseen doesn't fit: no free range
    """)
}

test "place handles mirrors, sizes and alignments that fill 64 bits" with scenarios {
  vast = """
    core big
      0+16E -> wrap:0
    core dma
      0+1M -> ram:0
      8E+8E -> far:0
    bridge wrap
      0+1M -> ram:0
      0x10_0000..0x7fff_ffff_ffff_ffff -> wrap:0
      12E+4E -> far:0
    device ram 1M
    device far 8E
    """
  plan = """
    taken big:4E+4K
    taken far:0+1
    buffer twice 2M in ram for big
    buffer page 4K in ram for big dma
    buffer vast 3E align 1E in ram,far for big dma
    """
  expect place(vast, plan) == prints(1, """
    twice doesn't fit: the longest free range is 1020K
    page is ram:0x0000_1000..0x0000_1fff
      big  0x0000_1000..0x0000_1fff
      dma  0x0000_1000..0x0000_1fff
    vast is far:0x1000_0000_0000_0000..0x3fff_ffff_ffff_ffff
      big  0xd000_0000_0000_0000..0xffff_ffff_ffff_ffff
      dma  0x9000_0000_0000_0000..0xbfff_ffff_ffff_ffff
    """)
}

test "a pool's buffers pass over the gaps that other buffers may still use" with scenarios {
  plan = """
    buffer b0 100 align 256 in dram for main copy
    buffer b1 100 align 256 in dram for main copy
    buffer big 157 in dram for main copy
    buffer small 156 in dram for main copy
    buffer b2 100 align 256 in dram for main copy
    buffer b3 100 align 256 in dram for main copy
    """
  board =
    "device dram 1K; core main 4G; 0x6000_0000+1K -> dram:0; " + "core copy 1M; 0x1000+1K -> dram:0"
  expect place(board, plan) == prints(1, """
    b0 is dram:0x0000_0000..0x0000_0063
      main  0x6000_0000..0x6000_0063
      copy  0x0000_1000..0x0000_1063
    b1 is dram:0x0000_0100..0x0000_0163
      main  0x6000_0100..0x6000_0163
      copy  0x0000_1100..0x0000_1163
    big is dram:0x0000_0164..0x0000_0200
      main  0x6000_0164..0x6000_0200
      copy  0x0000_1164..0x0000_1200
    small is dram:0x0000_0064..0x0000_00ff
      main  0x6000_0064..0x6000_00ff
      copy  0x0000_1064..0x0000_10ff
    b2 is dram:0x0000_0300..0x0000_0363
      main  0x6000_0300..0x6000_0363
      copy  0x0000_1300..0x0000_1363
    b3 doesn't fit: the longest free range is 255
    """)
}

test "the longest free range shrinks as a long plan uses up overlapping aliases" with scenarios {
  board = "core a 256; 0+40 -> ram:0; 128+40 -> ram:24; core b 256; 64+64 -> ram:0; device ram 64"
  plan = """
    taken b:124+4
    buffer big0 48 in ram for a b
    buffer small0 7 align 8 in ram for a b
    buffer big1 48 in ram for a b
    buffer small1 7 align 8 in ram for a b
    buffer big2 48 in ram for a b
    buffer own 48 in ram for b
    buffer small2 7 align 8 in ram for a b
    buffer big3 48 in ram for a b
    buffer small3 7 align 8 in ram for a b
    buffer big4 48 in ram for a b
    buffer small4 7 align 8 in ram for a b
    buffer big5 48 in ram for a b
    buffer small5 7 align 8 in ram for a b
    buffer big6 48 in ram for a b
    buffer small6 7 align 8 in ram for a b
    buffer big7 48 in ram for a b
    buffer small7 7 align 8 in ram for a b
    buffer big8 48 in ram for a b
    buffer small8 7 align 8 in ram for a b
    buffer big9 48 in ram for a b
    buffer small9 7 align 8 in ram for a b
    """
  expect place(board, plan) == prints(1, """
    big0 doesn't fit: the longest free range is 40
    small0 is ram:0x0000_0000..0x0000_0006
      a  0x0000_0000..0x0000_0006
      b  0x0000_0040..0x0000_0046
    big1 doesn't fit: the longest free range is 36
    small1 is ram:0x0000_0008..0x0000_000e
      a  0x0000_0008..0x0000_000e
      b  0x0000_0048..0x0000_004e
    big2 doesn't fit: the longest free range is 36
    own doesn't fit: the longest free range is 45
    small2 is ram:0x0000_0010..0x0000_0016
      a  0x0000_0010..0x0000_0016
      b  0x0000_0050..0x0000_0056
    big3 doesn't fit: the longest free range is 36
    small3 is ram:0x0000_0018..0x0000_001e
      a  0x0000_0018..0x0000_001e
      b  0x0000_0058..0x0000_005e
    big4 doesn't fit: the longest free range is 29
    small4 is ram:0x0000_0020..0x0000_0026
      a  0x0000_0020..0x0000_0026
      b  0x0000_0060..0x0000_0066
    big5 doesn't fit: the longest free range is 21
    small5 is ram:0x0000_0028..0x0000_002e
      a  0x0000_0090..0x0000_0096
      b  0x0000_0068..0x0000_006e
    big6 doesn't fit: the longest free range is 13
    small6 is ram:0x0000_0030..0x0000_0036
      a  0x0000_0098..0x0000_009e
      b  0x0000_0070..0x0000_0076
    big7 doesn't fit: the longest free range is 5
    small7 doesn't fit: the longest free range is 5
    big8 doesn't fit: the longest free range is 5
    small8 doesn't fit: the longest free range is 5
    big9 doesn't fit: the longest free range is 5
    small9 doesn't fit: the longest free range is 5
    """)
}

test "a mistake in a plan names its line, and nothing is placed" with scenarios {
  expect place(kestrel, "buffer ring 32K in sram for main\ntaken main:0x2800_0000+32K\n")
    == complains("a.plan:2: main:0x2800_0000 loops forever through axi, sensor_bus")
  plan = """
    buffer ring 4K in sram for main
    # the next line's alignment is wrong
    buffer log 4K align 24 in sram for main
    """
  expect place(kestrel, plan)
    == complains("a.plan:3: an alignment has to be a power of two, but found '24'")
  expect place(broken, plan) == complains("a.board:2: the board has nothing named 'b'")
  expect ask(kestrel, "place absent") == complains("absent: no such file or folder")
}

// ---- Several commands on one board ----

test "a window with 2^52 repeats is answered as any other long mirror is" with scenarios {
  board = "core cpu; 0+16E -> bus:0; bridge bus; 0+16E -> ram:0 wrap 4K; device ram 4K"
  plan = "taken cpu:15E+1K\nbuffer ring 2K align 2K in ram for cpu bus"
  questions = [
    "map",
    "translate cpu:15E bus",
    "share cpu:0xffff_f800+4K bus",
    "locate cpu:1E+1E",
    "common cpu bus",
    "place a.plan",
  ]
  for question in questions {
    expect ask(board, question, plan) == ask(mirrored, question, plan)
  }
}
