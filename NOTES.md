# Notes

## Open questions about the spec
- **Is an address that comes back to a bridge a loop?** Only if it never gets out. One that comes
  back shifted, even through the same window 2^60 times, is followed to where it ends.
- **Can a buffer that holds the same byte twice be shared?** Taken as no, since a write to one part
  would change another. This also refuses a ring buffer that's mapped twice on purpose.
- **Does "contiguously" mean on the device too?** Taken as no. Each party needs one unbroken run of
  addresses that reaches the buffer's bytes in order, but those bytes may lie in several devices.
- **Which of two overlapping windows wins?** Neither. The board is refused.
- **How is a loop reported when it has 2^60 routes?** Rule 6 leaves no room for a row each. So the
  map has one mirror row, which names all the bridges that its looping addresses pass through, but
  doesn't say which address passes which. `trace` does.
- **Should `map` report a loop that no core reaches?** Taken as no, so it exits with 0 on such a
  board. The loop is shown only by mapping or tracing one of its bridges. The alternative is to map
  every bridge too, which would also flag loops that no real access can enter.
- **Does rule 6 ask for time in proportion to the windows?** Taken as no. It rules out a step for
  each address or each route, but a bridge that leads back into itself through hundreds of windows
  can take minutes to map (README.md has times). `map` follows each mirror's loops afresh, and the
  alternative is a redesign that shares that work.

## Rules that must always hold
1. A translated pointer always reaches the same physical byte as the original.
2. A buffer is called shareable only if every named party sees all of it contiguously.
3. Nobody is told that they can't see a pointer or a buffer that they can see.
4. An address that loops forever is reported with the bridges it passes through, and one that gets
   out in the end is never called a loop.
5. A map accounts for every address exactly once, and tells the truth about it.
6. The running time depends on the number of windows, whatever their size.

## Other rules
- A window may run past the end of its target, which makes a hole. One that runs past the end of its
  owner, or shifts an address beyond 64 bits, is refused.
- A pointer or a buffer that's outside its part's size is a mistake, and not a hole.
- A name has letters, digits, `_`, `.` and `-`, doesn't start with `-`, and may be used before it's
  declared.
- A board's lines end with LF or CR LF. A line with another kind of break inside it, such as a lone
  CR, is refused, even if that's in a comment.
- A pointer that falls into a hole or loops has no translation.
- A translation lists at most a byte's eight lowest addresses, and says if there are more.
- A buffer that a party sees whole several times is shown at the lowest of those addresses.
- A route's bridges are listed once each, in the order first passed, and a loop's include those on
  the way in. The bridge at which an address falls into a hole isn't one that it passed through.
- The bridges after a mirror row's `with loops` belong to many routes, and are in no set order.
- `locate` exits with 1 only if the buffer has a hole, a loop or the same byte twice.
