# Notes

## Open questions about the spec
None.

## Rules that must always hold
1. A translated pointer always reaches the same physical byte as the original, whichever repeat of a
   wrapping window it lies in.
2. A buffer is called shareable only if every named party sees all of it contiguously.
3. Nobody is told that they can't see a pointer or a buffer that they can see.
4. An address that loops forever is reported with the bridges it passes through, and one that gets
   out in the end is never called a loop.
5. A map accounts for every address exactly once, and tells the truth about it.
6. The running time depends on the number of windows, whatever their size and however often they
   wrap. For `place` it also depends on the number of the plan's lines, whatever their sizes and
   alignments.
7. Every range that `common` lists or `place` gives is shareable among its parties, at the addresses
   printed.
8. No placed buffer shares a physical byte with another, or with anything taken.
9. `common` leaves no range out, and a buffer is said not to fit only if the rules for placing it
   leave it no place.
10. Every address of a wrapping window ends where it would if each repeat had a window of its own,
    and passes the same bridges.

## Other rules
Decided by the owner:
- An address that comes back to a bridge is a loop only if it never gets out. One that comes back
  shifted, even through the same window 2^60 times, is followed to where it ends.
- A buffer that holds the same byte twice isn't shareable, even a ring that's mapped twice on purpose.
- "Contiguously" is about each party's addresses. The bytes of a buffer that `share` accepts may lie
  in several devices.
- A board with two overlapping windows is refused.
- A loop with too many routes to list gets one mirror row, which names all the bridges that its
  looping addresses pass through. Only `trace` says which address passes which.
- `map` doesn't report a loop that no core reaches, unless it's asked for one of the loop's bridges.
- Rule 6 rules out a step for each address or each route, but doesn't ask for time in proportion to
  the windows. A tangled board may take minutes to map.
- `place` needn't take seconds for a plan with very many parties or `taken` lines. Each party costs
  about as much as its map, and each `taken` line as much as `locate` takes to follow it.
- A long plan that takes turns among a few sizes, alignments and sets of parties takes seconds.
  Another kind of long plan may be slow, if README.md gives its cost.
- A trace names a wrapping window once, as it does any other, even if the pointer comes back to
  another of its repeats.
- A window with more than 16 repeats may be mapped with a `mirror` row.
- A chain of thousands of wrapping bridges may be slow.

The rest:
- A window may run past the end of its target, which makes a hole. One that runs past the end of its
  owner, or shifts an address beyond 64 bits, is refused.
- A trace shows a `wrap` even if it's as large as its window.
- A pointer or a buffer that's outside its part's size is a mistake, and not a hole.
- A name has letters, digits, `_`, `.` and `-`, doesn't start with `-`, and may be used before it's
  declared.
- A board's or a plan's lines end with LF or CR LF. A line with another kind of break inside it, such
  as a lone CR, is refused, even if that's in a comment.
- A pointer that falls into a hole or loops has no translation.
- A translation lists at most a byte's eight lowest addresses, and says if there are more.
- A buffer that a party sees whole several times is shown at the lowest of those addresses.
- A route's bridges are listed once each, in the order first passed, and a loop's include those on
  the way in. The bridge at which an address falls into a hole isn't one that it passed through.
- The bridges after a mirror row's `with loops` are in the order first passed, from its lowest
  looping address up.
- `locate` exits with 1 only if the buffer has a hole, a loop or the same byte twice.
- A plan's list of devices is one word, as a range is, so it has no spaces around its commas.
- A plan's words are known by their place in the line, so a buffer or a part may be named `in`, `for`
  or `align`. A buffer may have a part's name.
- A party that's named twice gets two rows, as in `share`. A device may be listed twice too.
- A buffer that's larger than its devices isn't a mistake. It doesn't fit.
- Of several mistakes in a plan, the one on the earliest line is reported.
