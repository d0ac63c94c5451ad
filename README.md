# whosees

Composes the address windows between a board's cores, bridges and devices. It reports aliases, holes
and loops, translates a pointer from one viewpoint to another, and finds where a buffer appears to
each part. It also lists the memory that parties share, and places buffers in it.

Build it with `stet build -o tmp/whosees`.

## Describing a board

    core main 4G                          # a part, and how many addresses it has
      0x2000_0000+256K -> axi:0x8000      # a window: START+SIZE -> where START goes
    bridge axi                            # with no size, a core or a bridge has all 2^64
      0x8000..0x4_7fff -> sram:0          # or FIRST..LAST
    device sram 256K                      # only a device's addresses are physical bytes

A window belongs to the core or bridge above it, and leads to a bridge or a device. A number is hex,
or decimal with an optional K, M, G, T, P or E. [examples/kestrel.board](examples/kestrel.board) is a
whole board.

Any window may end with `wrap SIZE`, for a range that's only partly decoded:

    0x2000_0000+256K -> sram:0 wrap 64K   # the same 64K, four times over

The address that lies K bytes into the window goes to the target's address plus the remainder of K
divided by SIZE. SIZE may be anything from 1 to the window's size, so the last repeat may be cut
short. Only the SIZE addresses that it leads to have to fit in 64 bits. Every command treats the
repeats as aliases, and `trace` shows a pass through the window as one step.

## Asking about it

Any core, bridge or device can be a viewpoint.

    $ tmp/whosees examples/kestrel.board map sensor
    core sensor
      0x0000_0000..0x0000_7fff   32K  device  scratch:0x0000_0000..0x0000_7fff through sensor_bus
      0x0000_8000..0x0007_ffff  480K  hole    at sensor_bus:0x0000_8000..0x0007_ffff
      0x0008_0000..0x000a_ffff  192K  device  sram:0x0001_0000..0x0003_ffff through sensor_bus, axi
      0x000b_0000..0x000e_ffff  256K  hole    at sensor_bus:0x000b_0000..0x000e_ffff
      0x000f_0000..0x000f_ffff   64K  loop    forever through sensor_bus, axi
      0x0010_0000..0x00ff_ffff   15M  hole    at sensor:0x0010_0000..0x00ff_ffff

    $ tmp/whosees examples/kestrel.board trace main:0x2800_0000
    main:0x2800_0000        -> axi:0x8800_0000         by the window 0x2000_0000..0x3fff_ffff
    axi:0x8800_0000         -> sensor_bus:0x000f_0000  by the window 0x8800_0000..0x8800_ffff
    sensor_bus:0x000f_0000  -> axi:0x8800_0000         by the window 0x000f_0000..0x000f_ffff
    main:0x2800_0000 loops forever through axi, sensor_bus

    $ tmp/whosees examples/kestrel.board translate copy:0x40 main
    main:0x2002_0040
    also main:0x4009_0040
    also main:0x6002_0040

    $ tmp/whosees examples/kestrel.board share main:0x2001_f000+8K sensor copy
    main:0x2001_f000..0x2002_0fff is sram:0x0001_f000..0x0002_0fff
      sensor  0x0008_f000..0x0009_0fff
      copy    sees every byte, but not contiguously
    not shareable

`locate BUFFER` prints the same table as `share`, for every part. `map` with no names maps every core.

In a map, an `alias` reaches bytes that a lower address reaches too. A few windows can repeat a range
2^60 times, so a repeat is only sure to be spelled out if it takes up to 16 routes, where a route is
a run of addresses that go side by side. `--unfold N` changes that number. A longer one is a `mirror`
row, whose addresses end as the lower ones that it names do. Its loops still get rows of their own,
unless they alone take more routes than that. Then the row says `with loops through` every bridge
that any of its looping addresses passes. It lists no other bridges, and `trace` gives them for any
one address.

If a window wraps to make up to 16 repeats, the routes of each are counted apart, as if it had its own
line. With more, those after the first are counted together, and may be one `mirror` row.

The exit code is 1 if the answer is no, a map shows a loop, there's nothing in common or a buffer
doesn't fit. It's 2 for a mistake in the board, the plan or the question.

## Laying out buffers

`common` lists each range of a single device that `share` would call shareable among the parties, and
that can't grow at either end. They're ordered by device and then by start, and may touch or overlap.

    $ tmp/whosees examples/kestrel.board common sensor copy
    sram:0x0001_0000..0x0001_ffff is 64K
      sensor  0x0008_0000..0x0008_ffff
      copy    0x0003_0000..0x0003_ffff
    sram:0x0002_0000..0x0003_ffff is 128K
      sensor  0x0009_0000..0x000a_ffff
      copy    0x0000_0000..0x0001_ffff

`place` reads a plan, whose comments, names and numbers are written as a board's are. It has two kinds
of line:

    taken BUFFER
    buffer NAME SIZE [align N] in DEVICE[,DEVICE...] for PARTY...

`taken` marks memory that's in use, from any viewpoint, for the whole plan. One that `locate` would
refuse is a mistake. Buffers are placed in order, and never moved. Each goes in the first of its
devices that has a place for it, at the lowest address where it's shareable among its parties, has no
byte that's taken or in an earlier buffer, and starts at a multiple of N for every party. N is a power
of two, or 1 if it's left out.

    $ cat plan
    taken main:0x6000_0000+32K
    buffer frame 128K align 64K in sram,dram for main copy
    buffer log 96K in sram for main sensor
    $ tmp/whosees examples/kestrel.board place plan
    frame is sram:0x0002_0000..0x0003_ffff
      main  0x2002_0000..0x2003_ffff
      copy  0x0000_0000..0x0001_ffff
    log doesn't fit: the longest free range is 64K

The longest free range is the largest size that would have fitted at that turn, ignoring alignment.

**Higher aliases aren't tried for alignment.** Only the address that `share` prints counts, which is
the lowest from which the party sees the whole buffer. So a buffer may not fit even though a higher
alias of some place is aligned. The device's own address has to be aligned only if it's a party.

## Speed

No command takes a step for each address, even when an address goes through one window 2^63 times
before it gets out ([src/aliases.stet](src/aliases.stet) says how). On a tree of a million windows,
`translate` took 1.5 s and 250 MB, and `map` 4 s and 800 MB.

Tangled boards take more than linear time in their number of windows, and it can also grow with the
number of bits in their addresses.

| Board | Command | Time |
|-|-|-|
| 10,000 aliases of one memory, each around the last | `map` | 6 s, or 25 s for 20,000 |
| The same | `share` | 15 s |
| A bridge whose 100 uneven windows shuffle its own addresses | `map` | 8 s, or 2 minutes for 300 |
| A bridge that shuffles its own 30,000 pages | `map` | 70 s |
| Ten mirrors with 20,000 loops each | `map` | 0.2 s |
| 20,000 aliases that slide along a bus, with 2,000 loops in each | `map` | 2 s, or 2 minutes if another bridge loops too |
| 40,000 aliases that slide along a bus, 10,000 deep | `common` or `place` | 40 s |
| 3,000 cores on a bus of 3,000 devices | `locate` | 3 s |

On those shuffles, `translate` and `trace` took under 0.1 s.

Aliases don't multiply the cost of what's behind them. `share` and `locate` took 0.1 s where 20,000
aliases each show all but one of a buffer's 20,000 pages. `map` took under 1 s where 20,000 wrapping
windows each repeat one loop, or the same 2,000. But it may follow every loop of each different range
that its mirror rows lead to.

A window with up to 16 repeats costs about as much as that many windows. One with more counts as two,
except in a chain of thousands of wrapping bridges, whose time grows as the square of its length.
`translate` took 2 s through 4,000 and 99 s through 30,000, and `share`, `common` and `map` are slow
there too.

| 100,000 windows, each with | `translate` | `map` | `common` |
|-|-|-|-|
| no wrap | 0.1 s | 0.2 s | 0.3 s |
| 16 repeats | 2 s | 5 s and 700 MB | 4 s |
| 2^28 repeats | 0.2 s | 0.4 s | 0.3 s |

`common` and `place` do about a map's work for each party that's named. `place` then passes at most
twice over its parties' ranges for each buffer, and follows each `taken` line as `locate` does. These
times are for a bus of 100,000 windows that lead to separate pages, all of which each core sees.

| Question | Time |
|-|-|
| `common` for two cores, or placing 1,000 buffers that fit | 0.3 s |
| 1,000 buffers that are too long for every page | 3 s for two cores each, or 5 s for eight |
| 1,000 buffers that fit every page, but are never aligned | 10 s for two cores each, or 25 s for eight |
| 1,000 buffers among 100 cores | 6 s and 800 MB |
| 1,000 buffers, each for a different core | 50 s |
| 1,000 `taken` lines that each span 75,000 of the windows | 25 s |

Buffers are of one kind if they have the same size, alignment, devices and parties. All those of a
kind make one pass together, over their parties' ranges and the gaps between earlier buffers. So a
long plan's time is about its number of kinds times its number of gaps and ranges, whether or not its
buffers fit. It's slow only if there are thousands of kinds.

| 100,000 buffers that each leave a gap, on a small board | Time |
|-|-|
| of one kind, or taking turns among 60 | 0.3 s |
| taking turns among 1,000 sizes | 5 s |
| each of a different size | 3 minutes |

## What's proved

These hold for every board, against a definition that follows an access one window at a time
([src/wiring.stet](src/wiring.stet)). They cover the text of each answer, down to the digits of its
addresses ([src/wording.stet](src/wording.stet)). The sizes that are printed, and the steps of a
`trace`, are only tested.

- Every address of a board ends where it would if each repeat of its wrapping windows had a window of
  its own, and passes the same bridges.
- A question that can be read is never called a mistake.
- `translate` prints the party's eight lowest addresses for the pointer's byte, or all if there are
  fewer, and no others. It says no only if the party has none.
- `share` says yes if and only if the buffer has no byte twice, and each named party has a run of its
  own addresses that reaches all of the buffer's bytes in order.
- `share` and `locate` refuse a buffer that has a hole, a loop or a byte twice, and the reason that
  they give is true.
- For any other buffer, they print the bytes that it really has, and the lowest address from which
  each part sees it whole. A part is said to miss a byte only if it does, and to see the buffer in
  pieces only if it sees every byte but never the whole.
- An address is said to loop only if it never stops, and otherwise to stop where it does. The bridges
  that are listed for it are just those that it passes through.
- A map's rows have each address once, in order, and say truly where it ends. A row says `alias` only
  if the `also at` address reaches the same byte, and `device` only if no lower address does.
- A mirror row's addresses end as the ones that it names do. It says `with loops` if and only if some
  of them loop, and then names just the bridges that those pass through.
- `map` reports failure if and only if one of the mapped addresses loops, and `place` if and only if a
  buffer doesn't fit.
- `common` prints just the shareable ranges of one device that can't grow, once each and in order.
  Every shareable range of one device is inside one of them, and it says `nothing in common` only if
  there's none.
- Each range that `common` lists or `place` gives is shareable among its parties, and each party's
  row has the lowest address from which it sees the range whole.
- No placed buffer has a byte that another has, or that a taken buffer reaches.
- `place` puts each buffer at the lowest place that the rules above allow, in the first of its devices
  that has one. It says that a buffer doesn't fit only if none has, and then finds the true longest
  free range.

It isn't proved that a command finishes, or that it never crashes. The proofs say that an answer is
right if there is one. They start once the board, the question and any plan have been read, and end
before the answer is written out and turned into an exit code. They trust a library to line up the
columns.

The proofs rely on checks that are made each time a board is read: every window fits its part, wraps
within its own size, belongs to a core or a bridge, and overlaps no other.

## What's only tested

- reading a board (its wraps too), a pointer, a buffer or a name, choosing the parts that `map` and
  `locate` list, writing the answer out, and the exit code
- reading a plan, which includes finding its mistakes and heeding each of its lines
- that bridges are listed once each, in the order first passed
- the lines of `trace` above its last, a map's column of sizes, and how `common` and `place` spell a
  size
- that the hole or the missed byte that's named is a buffer's first
- which mirrors are spelled out, which rows are joined, and which lower address `also at` names
- the running time, by test/large.sh and by tests that would run out of time if a command took a step for
  each address or each route

Small random boards are compared with a slow model, address by address. Random boards that use all 64
bits go from their description to each command's text, which is compared with a second model's. On
those that creep too long for it to follow, the commands are only checked against each other. On
64-bit boards, `common` and `place` are checked against `share`. About half of the random boards have
windows that wrap.
