# whosees

On a board with several cores, each core may know the same memory by a different address, because the
bridges between them shift addresses on the way. So a pointer that one core hands to another may reach
the wrong byte, or none at all. `whosees` reads a description of the board, and works out who sees
which address. You can use it to translate a pointer, to check that cores can share a buffer, to lay
out their buffers, and to find the board's aliases, holes and loops.

## A first example

Build the program with `stet build -o tmp/whosees`, in the project's top folder. Every example on this
page runs from there, on the board in [examples/kestrel.board](examples/kestrel.board).

Say that the main core has a 4K buffer at 0x2001_0000. This asks whether the sensor core and the copy
engine can use it too:

    $ tmp/whosees examples/kestrel.board share main:0x2001_0000+4K sensor copy
    main:0x2001_0000..0x2001_0fff is sram:0x0001_0000..0x0001_0fff
      sensor  0x0008_0000..0x0008_0fff
      copy    0x0003_0000..0x0003_0fff
    shareable

The buffer is in the SRAM, and each of them sees all of it, at the addresses shown.

## Describing a board

A board is made of *parts*. A core starts an access, a bridge passes it on, and a device holds the
bytes. A *window* sends a range of one part's addresses on to another part.

    core main 4G                          # a part, and how many addresses it has
      0x2000_0000+256K -> axi:0x8000      # a window: START+SIZE -> where START goes
    bridge axi                            # with no size, a core or a bridge has all 2^64
      0x8000..0x4_7fff -> sram:0          # or FIRST..LAST
    device sram 256K                      # only a device's addresses are physical bytes

A window belongs to the core or bridge above it, and leads to a bridge or a device. A board with two
overlapping windows is refused. A number is hex, or decimal with an optional K, M, G, T, P or E.

An access goes from window to window until it reaches a device's byte. If it stops anywhere else, it
falls into a *hole*, and if it never stops, it *loops*. Two of a part's addresses that reach the same
byte are *aliases*.

Any window may end with `wrap SIZE`, for a range that's only partly decoded:

    0x2000_0000+256K -> sram:0 wrap 64K   # the same 64K, four times over

The address that lies K bytes into the window goes to the target's address plus the remainder of K
divided by SIZE. SIZE may be anything from 1 to the window's size, so the last repeat may be cut
short. Only the SIZE addresses that it leads to have to fit in 64 bits. Every command treats the
repeats as aliases, and `trace` shows a pass through the window as one step.

## Asking about it

A *party* is a part whose view you ask about, and may be any core, bridge or device. A pointer is
written `PART:ADDRESS`, and a buffer is `PART:START+SIZE` or `PART:FIRST..LAST`.

`translate` gives a party's addresses for the byte that a pointer reaches. It lists the lowest eight,
and says if there are more.

    $ tmp/whosees examples/kestrel.board translate copy:0x40 main
    main:0x2002_0040
    also main:0x4009_0040
    also main:0x6002_0040

`share` says whether a buffer is *shareable*, which means that each party sees all of its bytes in
order, at consecutive addresses of its own. The bytes may lie in several devices. A buffer that has the
same byte twice isn't shareable, even if it's a ring that's mapped twice on purpose.

    $ tmp/whosees examples/kestrel.board share main:0x2001_f000+8K sensor copy
    main:0x2001_f000..0x2002_0fff is sram:0x0001_f000..0x0002_0fff
      sensor  0x0008_f000..0x0009_0fff
      copy    sees every byte, but not contiguously
    not shareable

`locate BUFFER` prints the same table as `share`, for every part.

`trace` shows the windows that a pointer passes through, and where it ends.

    $ tmp/whosees examples/kestrel.board trace main:0x2800_0000
    main:0x2800_0000        -> axi:0x8800_0000         by the window 0x2000_0000..0x3fff_ffff
    axi:0x8800_0000         -> sensor_bus:0x000f_0000  by the window 0x8800_0000..0x8800_ffff
    sensor_bus:0x000f_0000  -> axi:0x8800_0000         by the window 0x000f_0000..0x000f_ffff
    main:0x2800_0000 loops forever through axi, sensor_bus

`map` says where each of a party's addresses ends. With no names, it maps every core.

    $ tmp/whosees examples/kestrel.board map sensor
    core sensor
      0x0000_0000..0x0000_7fff   32K  device  scratch:0x0000_0000..0x0000_7fff through sensor_bus
      0x0000_8000..0x0007_ffff  480K  hole    at sensor_bus:0x0000_8000..0x0007_ffff
      0x0008_0000..0x000a_ffff  192K  device  sram:0x0001_0000..0x0003_ffff through sensor_bus, axi
      0x000b_0000..0x000e_ffff  256K  hole    at sensor_bus:0x000b_0000..0x000e_ffff
      0x000f_0000..0x000f_ffff   64K  loop    forever through sensor_bus, axi
      0x0010_0000..0x00ff_ffff   15M  hole    at sensor:0x0010_0000..0x00ff_ffff

In a map, an `alias` reaches bytes that a lower address reaches too. A few windows can repeat a range
2^60 times, so a repeat is only sure to be spelled out if it takes up to 16 routes, where a route is
a run of addresses that go side by side. `--unfold N` changes that number. A longer one is a `mirror`
row, whose addresses end as the lower ones that it names do. Its loops still get rows of their own,
unless they alone take more routes than that. Then the row says `with loops through` every bridge
that any of its looping addresses passes. It lists no other bridges, and `trace` gives them for any
one address.

If a window wraps to make up to 16 repeats, the routes of each are counted apart, as if it had its own
line. With more, those after the first are counted together, and may be one `mirror` row.

The exit code is 1 if the answer is no, a map shows a loop, there's nothing in common or a buffer
doesn't fit. It's 2 for a mistake in the board, the plan or the question.

## Laying out buffers

`common` lists each range of a single device that `share` would call shareable among the parties, and
that can't grow at either end. They're ordered by device and then by start, and may touch or overlap.

    $ tmp/whosees examples/kestrel.board common sensor copy
    sram:0x0001_0000..0x0001_ffff is 64K
      sensor  0x0008_0000..0x0008_ffff
      copy    0x0003_0000..0x0003_ffff
    sram:0x0002_0000..0x0003_ffff is 128K
      sensor  0x0009_0000..0x000a_ffff
      copy    0x0000_0000..0x0001_ffff

`place` reads a plan, whose comments, names and numbers are written as a board's are. It has two kinds
of line:

    taken BUFFER
    buffer NAME SIZE [align N] in DEVICE[,DEVICE...] for PARTY...

`taken` marks memory that's in use, from any viewpoint, for the whole plan. One that `locate` would
refuse is a mistake. Buffers are placed in order, and never moved. Each goes in the first of its
devices that has a place for it, at the lowest address where it's shareable among its parties, has no
byte that's taken or in an earlier buffer, and starts at a multiple of N for every party. N is a power
of two, or 1 if it's left out.

    $ cat examples/kestrel.plan
    taken main:0x6000_0000+32K
    buffer frame 128K align 64K in sram,dram for main copy
    buffer log 96K in sram for main sensor
    $ tmp/whosees examples/kestrel.board place examples/kestrel.plan
    frame is sram:0x0002_0000..0x0003_ffff
      main  0x2002_0000..0x2003_ffff
      copy  0x0000_0000..0x0001_ffff
    log doesn't fit: the longest free range is 64K

The longest free range is the largest size that would have fitted at that turn, ignoring alignment.

**Higher aliases aren't tried for alignment.** Only the address that `share` prints counts, which is
the lowest from which the party sees the whole buffer. So a buffer may not fit even though a higher
alias of some place is aligned. The device's own address has to be aligned only if it's a party.

## Speed

The time depends on the number of windows, and not on their size. No command takes a step for each
address, even when an address goes through one window 2^63 times before it gets out
([src/aliases.stet](src/aliases.stet) says how).

Expect an answer in under a second on an ordinary board of 100,000 windows. On a million windows,
`translate` took 1.5 s and 250 MB, and `map` took 4 s and 800 MB. A window with up to 16 repeats costs
about as much as that many windows, and one with more usually counts as two.

`common` and `place` do about a map's work for each party, and each `taken` line costs as much as
`locate` takes to follow it. Buffers are of one *kind* if they have the same size, alignment, devices
and parties. Each kind costs a pass or two over its parties' ranges and the gaps between earlier
buffers, so 100,000 buffers of 60 kinds took 0.3 s.

These are the slow cases that are known. The first five are *tangled* boards, whose time grows faster
than their number of windows, and can also grow with the number of bits in their addresses.

| Board or plan | Time |
|-|-|
| 10,000 aliases of one memory, each around the last | `share` 15 s, and `map` 6 s, or 25 s for 20,000 |
| A bridge whose 100 uneven windows shuffle its own addresses | `map` 8 s, or 2 minutes for 300 |
| A bridge that shuffles its own 30,000 pages | `map` 70 s |
| 20,000 aliases that slide along a bus, with 2,000 loops in each | `map` 2 s, or 2 minutes if another bridge loops too |
| 40,000 aliases that slide along a bus, 10,000 deep | `common` or `place` 40 s |
| A chain of 4,000 wrapping bridges | `translate` 2 s, or 99 s for 30,000. `share`, `common` and `map` are slow too |
| 100,000 windows with 16 repeats each | `translate` 2 s, `common` 4 s, and `map` 5 s and 700 MB |
| 3,000 cores on a bus of 3,000 devices | `locate` 3 s |
| 100,000 buffers of 1,000 sizes, which each leave a gap | `place` 5 s, or 3 minutes if every size is different |
| 1,000 buffers that are too long for each of 100,000 pages | `place` 3 s for two cores each, or 5 s for eight |
| 1,000 buffers that fit each of those pages, but are never aligned | `place` 10 s for two cores each, or 25 s for eight |
| 1,000 buffers among 100 cores that all see those pages | `place` 6 s and 800 MB, or 50 s if each is for a different core |
| 1,000 `taken` lines that each span 75,000 of those pages | `place` 25 s |

## What's proved

These hold for every board, against a definition that follows an access one window at a time
([src/wiring.stet](src/wiring.stet)). They cover the text of each answer, down to the digits of its
addresses ([src/wording.stet](src/wording.stet)). The sizes that are printed, and the steps of a
`trace`, are only tested.

- Every address of a board ends where it would if each repeat of its wrapping windows had a window of
  its own, and passes the same bridges.
- A question that can be read is never called a mistake.
- `translate` prints the party's eight lowest addresses for the pointer's byte, or all if there are
  fewer, and no others. It says no only if the party has none.
- `share` says yes if and only if the buffer has no byte twice, and each named party has a run of its
  own addresses that reaches all of the buffer's bytes in order.
- `share` and `locate` refuse a buffer that has a hole, a loop or a byte twice, and the reason that
  they give is true.
- For any other buffer, they print the bytes that it really has, and the lowest address from which
  each part sees it whole. A part is said to miss a byte only if it does, and to see the buffer in
  pieces only if it sees every byte but never the whole.
- An address is said to loop only if it never stops, and otherwise to stop where it does. The bridges
  that are listed for it are just those that it passes through.
- A map's rows have each address once, in order, and say truly where it ends. A row says `alias` only
  if the `also at` address reaches the same byte, and `device` only if no lower address does.
- A mirror row's addresses end as the ones that it names do. It says `with loops` if and only if some
  of them loop, and then names just the bridges that those pass through.
- `map` reports failure if and only if one of the mapped addresses loops, and `place` if and only if a
  buffer doesn't fit.
- `common` prints just the shareable ranges of one device that can't grow, once each and in order.
  Every shareable range of one device is inside one of them, and it says `nothing in common` only if
  there's none.
- Each range that `common` lists or `place` gives is shareable among its parties, and each party's
  row has the lowest address from which it sees the range whole.
- No placed buffer has a byte that another has, or that a taken buffer reaches.
- `place` puts each buffer at the lowest place that the rules above allow, in the first of its devices
  that has one. It says that a buffer doesn't fit only if none has, and then finds the true longest
  free range.

It isn't proved that a command finishes, or that it never crashes. The proofs say that an answer is
right if there is one. They start once the board, the question and any plan have been read, and end
before the answer is written out and turned into an exit code. They trust a library to line up the
columns.

The proofs rely on checks that are made each time a board is read: every window fits its part, wraps
within its own size, belongs to a core or a bridge, and overlaps no other.

## What's only tested

Tests are the only check on these:

- reading a board (its wraps too), a pointer, a buffer or a name, choosing the parts that `map` and
  `locate` list, writing the answer out, and the exit code
- reading a plan, which includes finding its mistakes and heeding each of its lines
- that bridges are listed once each, in the order first passed
- the lines of `trace` above its last, a map's column of sizes, and how `common` and `place` spell a
  size
- that the hole or the missed byte that's named is a buffer's first
- which mirrors are spelled out, which rows are joined, and which lower address `also at` names
- the running time, by test/large.sh and by tests that would run out of time if a command took a step for
  each address or each route

Small random boards are compared with a slow model, address by address. Random boards that use all 64
bits go from their description to each command's text, which is compared with a second model's. On
those that creep too long for it to follow, the commands are only checked against each other. On
64-bit boards, `common` and `place` are checked against `share`. About half of the random boards have
windows that wrap.

## Where things are in src/

| Job | Modules |
|-|-|
| Reading the command line, a board and a plan | main, board_file, plan_file, lines, notation |
| Holding a board and a plan | board, wiring, plan |
| Following addresses, and finding a part's aliases | route, aliases, view |
| `map` | address_map, loop_index, loop_search, loop_bridges |
| `share` and `locate` | buffer, sighting, chart |
| `common`, and the shareable ranges that `place` uses | common, sight, scan, sweep |
| `place` | placement, place_rules, place_search, rooms, free, turn_cache |
| Putting an answer into words | commands, phrases, wording |
| The tests' random boards, slow models and helpers | random_boards, model, wide_model, helpers |
