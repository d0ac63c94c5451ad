# Reviews

The bugs below have been fixed, and so has `place` on a long plan of a few kinds of buffer. NOTES.md has
the owner's decisions on the other questions.

## 2027-01-07, at 52d45bc

One bug was found, in the running time. No wrong answer and no panic was seen.

### Bug: `map` takes minutes when many wrapping windows repeat a loop

The input is a bus with one page of memory and one page that loops, which a core sees through 20,000
wrapping windows:

    awk 'BEGIN {
      print "device ram 4K\nbridge bus\n0+4K -> ram:0\n4K+4K -> bus:4K\ncore cpu"
      for (i = 0; i < 20000; i++) print i "G+1G -> bus:0 wrap 8K"
    }' > slow.board
    tmp/main slow.board map

It should take seconds, whatever the windows' size. SPEC.md says that the running time "depends on
the number of windows, whatever their size", and rule 6 of NOTES.md adds "however often they wrap".
README.md says that a window with more than 16 repeats "counts as two". The owner allowed minutes
for a tangled board, but here every address passes just two windows, and the time grows with their
size alone.

The program took 277 s to print 60,002 rows. These are the times with another size in place of the
`+1G`, and still 20,000 windows:

| Each window's size | Repeats | `map` |
|-|-|-|
| 256K | 32 | 2 s |
| 1M | 128 | 7 s |
| 16M | 2,048 | 82 s |
| 1G | 131,072 | 277 s |
| 1G, without the line `4K+4K -> bus:4K` | 131,072 | 0.2 s |

With 4,000 windows of 1G it took 10 s, so at that size the time also grows as the square of their
number. It's as slow if each window leads to a looping page of its own. On 30,000 such windows,
`translate`, `share` and `common` took under 0.4 s.

### For the owner to decide

- **A trace leaves out a second pass through a wrapping window, even in another repeat.** NOTES.md
  says so, but the ticket says that a pass is one step. On the board below, `trace c:0` prints
  `... -> side:0x0000_0800  by windows above, again` in place of the step from `bus:0x0000_1800`, so
  it doesn't say which window was taken. With a line for each repeat, it would.

      core c
        0+4K -> bus:0
      bridge bus
        0+8K -> side:0 wrap 4K
        16K+4K -> ram:0
      bridge side
        0+2K -> bus:6K
        2K+2K -> bus:16K
      device ram 4K

- **Many repeats aren't mapped as the same lines written out would be.** `0+2M -> s:0 wrap 64K` gives
  one `mirror` row in place of 31 `alias` rows, and a loop in the later repeats gets no row of its
  own. README.md says so, the row is true, and a larger `--unfold` spells it out.
- **A very long chain of wrapping bridges slows `translate`, `share`, `common` and `map`.** With
  `0+16E -> NEXT:0 wrap SIZE` in each bridge, and SIZE falling from 1T by 4K each time, `translate`
  took 2 s for 4,000 bridges and 133 s for 30,000. Without `wrap` it took 0.1 s. No real board is that
  deep, so it isn't counted as a bug, but README.md's "counts as two" doesn't hold there either.

### What was tried

- 15,000 small random boards with wraps and loops, against a new model that follows each address.
  `map`, `trace`, `translate`, `locate`, `common` and `place` all agreed with it, down to the order of
  bridges and a buffer's first missed byte. Writing out each window of up to 16 repeats never changed
  a map.
- 56,000 random boards of 32, 48 and 64 bits, with up to eight bridges, for panics and time only. No
  command took over a second.
- Thirteen shapes of board with up to 30,000 wrapping windows, which found the slow cases above.
  Placing 1,000 buffers on 100,000 wrapping windows took 7 s.
- Malformed and extreme wraps, a wrap at the top of 64 bits, a buffer across two repeats, parts named
  `help` and `map`, odd spaces and bytes, an empty board, a board from a pipe, a folder or a board
  as the plan, extreme `--unfold`s, and a full or closed output. Each got a right answer, or a
  message and exit code 2.

## 2027-01-07, a second review, at f019ee5

One more bug was found, again in the running time. No wrong answer and no panic was seen. The code
hasn't changed since the review above, so that one's bug is still open.

### Bug: `share` and `locate` take minutes when many aliases show most of a buffer

The input is a bridge that maps the first 256M of a RAM page by page. A core sees the bridge through
1,000 wrapping windows, and the whole RAM through one plain window:

    awk 'BEGIN {
      print "device ram 512M\nbridge iommu"
      for (i = 0; i < 65536; i++) print 4 * i "K+4K -> ram:" 4 * i "K"
      print "core dma\n8T+512M -> ram:0"
      for (i = 0; i < 1000; i++) print 8 * i "G+4G -> iommu:0 wrap 256M"
    }' > slow.board
    tmp/main slow.board share ram:0+257M dma

It should take seconds. NOTES.md says that rule 6 "rules out a step for each address or each route".
The owner allowed minutes to map a tangled board, but here nothing loops, and no address passes more
than two windows. README.md gives no slow case for `share`.

The program rightly said `shareable`, after 320 s.

| Question | Time |
|-|-|
| `share ram:0+257M dma` | 320 s |
| `locate ram:0+257M` | 338 s |
| that `share`, with 100 wrapping windows | 34 s |
| that `share`, with 1,000 plain windows of 256M in place of the wrapping ones | 22 s |
| `share ram:0+256M dma` | 0.2 s |
| `place`, which gives `dma` the same 257M at the same address | 0.2 s |
| `common dma`, `translate` or `map` | 0.3 s or less |

It doesn't need `wrap`, and a "no" is as slow. Take N plain aliases of a bridge with N pages, and a
buffer that has one more page, which the core sees elsewhere. `share` took 5 s for N = 5,000 and 90 s
for 20,000. For 50,000 it was stopped at 500 s, though `map` took 0.6 s.

### For the owner to decide

- **`place` takes time as the square of the number of buffers, even on a tiny board.** On
  examples/kestrel.board, lines of `buffer bN 100 align 256 in dram for main copy` took 0.1 s for
  1,000, 2 s for 10,000 and 193 s for 100,000. The ticket asked only for a thousand, so it isn't
  counted as a bug. But the owner's decision on large plans covers only parties and `taken` lines, and
  README.md doesn't give this cost.

### What was tried

- 111,000 random boards with wraps and loops, whose numbers mix scales from 1 to 2^64, against a new
  model at 4.4 million sampled addresses. Addresses that take over 1,500 steps were left out. It
  checked a map's rows, sizes, `also at` and order of bridges, and every step of a trace. `common` was
  checked against `share`, and `place` for size, alignment, overlap and a `taken` line anywhere in the
  plan. All agreed.
- A search that kept changing boards of 40 windows to make `map`, `common`, `trace` or `locate` slower.
  None reached a second.
- Large boards that were shaped as page tables (shuffled, overlapping, looping, or with one page
  mapped nearly everywhere), aliases that nearly hold a buffer, 100,000 devices, and plans of 100,000
  lines. Those found the slow cases above.
- Plans with keywords as names, misplaced words, byte-order marks, NULs, lone CRs and Latin-1, and with
  taken holes and loops. Also a board through a link, a link to itself, and odd arguments. Each got a
  right answer, or a message and exit code 2.
