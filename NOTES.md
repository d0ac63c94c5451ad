# Notes

## Open questions about the spec
None.

## Rules that must always hold
1. A translated pointer always reaches the same physical byte as the original.
2. A buffer is called shareable, listed by `common` or given out by `place` only if every named party
   sees all of it contiguously, at the addresses printed.
3. Nobody is told that they can't see a pointer or a buffer that they can see. So `common` leaves no
   range out, and a buffer is said not to fit only if the rules for placing it leave it no place.
4. An address that loops forever is reported with the bridges it passes through. One that gets out in
   the end, even after 2^60 passes through one window, is followed to where it ends.
5. A map accounts for every address exactly once, and tells the truth about it.
6. No placed buffer shares a physical byte with another, or with anything taken.
7. Every address of a wrapping window ends where it would if each repeat had a window of its own,
   and passes the same bridges.
8. The running time depends on the number of windows and of a plan's lines, whatever their sizes,
   wraps and alignments. No command takes a step for each address or each route, and a long plan that
   takes turns among a few kinds of buffer takes seconds. The time needn't be in proportion to those
   numbers. A tangled board, a chain of thousands of wrapping bridges, or a plan with very many kinds,
   parties or `taken` lines may take minutes, if README.md gives its cost.

## Other rules
Boards and questions:
- A window may run past the end of its target, which makes a hole. One that runs past the end of its
  owner, or shifts an address beyond 64 bits, is refused.
- A name has letters, digits, `_`, `.` and `-`, doesn't start with `-`, and may be used before it's
  declared.
- A board's or a plan's lines end with LF or CR LF. A line with another kind of break inside it, such
  as a lone CR, is refused, even if that's in a comment.
- A pointer or a buffer that's outside its part's size is a mistake, and not a hole.

Answers:
- A pointer that falls into a hole or loops has no translation.
- A trace names each window once, even if the pointer comes back to another of its repeats. It shows
  a `wrap` even if that's as large as its window.
- A loop's bridges include those on the way in. The bridge at which an address falls into a hole
  isn't one that it passed through.
- The bridges after a mirror row's `with loops` are in the order first passed, from its lowest
  looping address up.
- `map` doesn't report a loop that no core reaches, unless it's asked for one of the loop's bridges.
- `locate` exits with 1 only if the buffer has a hole, a loop or the same byte twice.

Plans:
- A plan's list of devices is one word, as a range is, so it has no spaces around its commas.
- A plan's words are known by their place in the line, so a buffer or a part may be named `in`, `for`
  or `align`. A buffer may have a part's name.
- A party that's named twice gets two rows, as in `share`. A device may be listed twice too.
- A buffer that's larger than its devices isn't a mistake. It doesn't fit.
- Of several mistakes in a plan, the one on the earliest line is reported.
