# Notes

## Open questions about the spec
- **Is an address that comes back to a bridge a loop?** Only if it never gets out. One that comes
  back shifted, even through the same window 2^60 times, is followed to where it ends.
- **Can a buffer that holds the same byte twice be shared?** Taken as no, since a write to one part
  would change another. This also refuses a ring buffer that's mapped twice on purpose.
- **Does "contiguously" mean on the device too?** Taken as no. Each party needs one unbroken run of
  addresses that reaches the buffer's bytes in order, but those bytes may lie in several devices.
- **Which of two overlapping windows wins?** Neither. The board is refused.

## Rules that must always hold
1. A translated pointer always reaches the same physical byte as the original.
2. A buffer is called shareable only if every named party sees all of it contiguously.
3. Nobody is told that they can't see a pointer or a buffer that they can see.
4. An address that loops forever is reported with the bridges it passes through, and one that gets
   out in the end is never called a loop.
5. A map accounts for every address exactly once, and tells the truth about it.
6. The running time depends on the number of windows, whatever their size.
