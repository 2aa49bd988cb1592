# Notes

## Open questions about the spec
- **Which layers can demand a flash?** Only two regions that the design lists as overlapping. If A
  is over B and B is over C, A isn't taken to touch C, so a design has to list that overlap too.
- **What form do the opacity rules take?** Each ink has one of three opacities, and lists the
  opacities of wet ink that it can go onto. Over any other it needs a flash, so an ink that lists
  none always gets one.
- **What if a region overlaps another of the same ink?** If the ink can go onto its own wet opacity,
  the right ink is on top in any order, and the overlap asks for nothing. Otherwise they are two
  coats with a flash between them. One screen can't print that, so it counts as a cycle, which a
  split may resolve.
- **Does "a single region" mean one for each cycle?** No, one for the whole design, and it moves
  whole.
- **Should a screen be brought ahead for an ink that's printed after a flash?** No, it keeps its
  place among the inks. The spec leaves ties open, and "Other rules" has the exact order.
- **Does a cycle through thousands of inks have to be quick?** No, since a press has a few dozen
  screens at most. Each of a cycle's splittable regions is tried in full, to find the split with the
  fewest flashes, and README.md gives the cost. The alternative is to take the first split that
  works, which is often quicker but may cost flashes, or to limit the number of inks.

## Rules that must always hold
1. Every region is printed exactly once, in its own ink.
2. Every overlap ends up with the right ink on top.
3. A flash falls between any two overlapping layers whose rules demand one.
4. Regions of one ink share one screen. The only exception is a single region that is marked as
   splittable, and only when the design can't be printed without moving it.
5. A design is refused only if it can't be printed, even with one such split.
6. A refusal shows a cycle that really is in the design.

## Other rules
- A screen is printed in the earliest stretch between flashes that its overlaps allow.
- Within a stretch, screens are taken in the order of the `ink` lines, with the extra screen last.
  Before one is printed, the unprinted screens of that same stretch that it has to go directly over
  are taken, in that order and by this same rule. So an overlap across a flash brings nothing ahead,
  and the order of the `overlap` lines never changes a plan.
- If several splits need equally few flashes, the region that's listed first moves.
- A plan has the fewest flashes that its screens allow. So it never begins or ends with a flash, or
  has two in a row. The final cure isn't part of it.
- A screen lists its regions in the order of the `region` lines.
- An ink that no region uses gets no screen, and a design with no regions has an empty plan.
- A refusal shows the first cycle that's found, which may not be the shortest or the only one. It
  then names that cycle's splittable regions, in the order of the `region` lines.
- A line ends with LF, CR LF, CR or any other of Unicode's line breaks, and so does its comment.
- Names are compared exactly, case included. An ink and a region may have the same name.
- A repeated or unknown name, or a region over itself, is an error in the input. A repeated overlap
  is accepted.
- Only one error is reported, and it may not be the first in the file. Bad quoting and unknown
  statements come first, and then faults in the `ink`, `region` and `overlap` lines, in that order.
- In a plan or a cycle, a name is put in double quotes if it's empty, or has any kind of space, a
  double quote, a backslash, a control character or a direction mark. In an error, it always is.
  There a double quote is written `\"`, a backslash `\\`, and each byte of a control character or a
  direction mark as in `\x0a`. Other characters are kept, even if they look alike or are invisible.
