# Notes

## Open questions
- **Should the preview number a nail that's in several rows?** It doesn't, since the numbers would run into each other. So a row that lies wholly on another has none, though the instructions may use its name.

## Rules that must always hold
1. Every chord that my rules give is wound exactly once in its color, and I'm given no chord that I didn't ask for.
2. A hop only goes to the next nail along a row, and it's marked as a hop.
3. No hop touches a nail that ends up over its limit, counting all of my colors.
4. Every hop that I'm asked to make saves me tying off. Without any one hop, or two across the same gap, its color would need more windings, in any order.
5. I never tie off where the same chords and hops could be wound on without it.
6. If I cut the length that's printed, I don't run out of thread.
7. The preview shows the same threads that the instructions have me wind.
8. I never tie off where one more open run of hops would save it, made once or there and back. README.md says what's open.

## Other rules
- Chords that alone put a nail over its limit are still wound. The instructions warn of the nail, and no hop touches it.
- A loop is tied on a nail that has room, even if other colors' knots have to move for it. Its knot only goes over a limit where no choice of knots would leave fewer wraps over the limits. This comes before any hop, even one that would save a knot.
- A knot is a wrap. A nail has one wrap for each time that it's listed in the instructions, in any color.
- No hop joins the same two nails as a chord of its own color, even where this costs a knot.
- A color is known by its name, and a name can begin only one thread. Two threads with different names may wind the same chord, even in the same shade.
- Nails less than 0.5 mm apart are one nail. It goes by its name in the first of its rows, even in a hop along another, and the instructions list its other names. It has the lowest of its rows' limits. A nail that's this close to two earlier nails is one with the first of them, and those two stay separate.
- A row has at least two nails, at least 1 mm apart. A coordinate, length or angle is at most a million, either way from zero.
- A rule that would join a nail to itself gives no chord there. A rule that gives no chords at all is a mistake.
- `for FIRST..LAST` includes LAST, and division rounds down. A product with no `*` binds first, so `12/2n` is `12/(2n)`.
- If `hops`, `allow`, `board` or a nail's own limit is given twice, the last one holds for the whole design.
- Every color's chords get their room on the nails before any hop does. After that, earlier colors have first choice.
- Room that's freed by leaving out a needless hop or knot is offered to the later colors, in order. One takes it only where that saves it a knot, and never pushes out another color's hops.
- The runs that rule 8 calls for are added last, in the room that's left, and a design with none to add is wound as the first search left it. They move no other color's hops or knots. A color only takes one when no earlier color has one, and room that they free is offered from the first color on.
- A closed circuit of hops may stay, if each hop in it passes rule 4.
- A run of hops is chosen along one row, though the thread may leave it midway, for a chord or for a run that crosses it. It may go out to a loop and come back the same way, and two runs may follow each other, so the sequence can have more hops together than `hops` says.
- A winding's length is its straight stretches, plus the allowance for each nail listed and for two knots, each in whole picometers, and the sum is rounded up to a centimeter. A color's length is the sum of its windings'.
- The preview is never saved over the design's file, whether the command names it or reads it with `- < FILE`. It can't tell where a pipe's text came from. If the preview can't be saved, no instructions are printed.
