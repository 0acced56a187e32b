# Notes

## Open questions
None.

## Rules that must always hold
1. Every chord that my rules give is wound exactly once in its color, and I'm given no chord that I didn't ask for.
2. A hop only goes to the next nail along a row, and it's marked as a hop.
3. No hop touches a nail that ends up over its limit, counting all of my colors.
4. Every hop that I'm asked to make saves me tying off. Without any one hop, or two across the same gap, its color would need more windings, in any order.
5. I never tie off where the same chords and hops could be wound on without it.
6. If I cut the length that's printed, I don't run out of thread.
7. The preview shows the same threads that the instructions have me wind.
8. I never tie off where one more open run of hops would save it, made once or there and back. README.md says what's open.
9. Every label, in the preview or on a sheet, stands beside the nail that the instructions call by it.
10. Printed at 100% and joined along their outlines, the sheets have a cross for every nail that I'm told to wrap, within 0.01 mm of its place, and no other crosses.
11. Asking for a template changes no winding, and never costs me my design.
12. A color with a `start` is first tied on at that nail, or else I get its note, and never both.
13. Choosing where to start costs me no extra knot or thread.
14. The preview's knots are where the instructions have me tie them.
15. The program is allowed just the design, the preview and the template's folder.
16. My design means the same, whichever line ends it's saved with.
17. Where starts compete for room, earlier colors come first, and a refused start costs no other color its own. Rules 3 and 8 come before this, and README.md gives its limit.
18. Every label in the preview is wholly inside the picture.

## Other rules
- Chords that alone put a nail over its limit are still wound. The instructions warn of the nail, and no hop touches it.
- Unless a `start` moves it, a loop is tied on a nail that has room, even if other colors' knots have to move for it. Its knot only goes over a limit where no choice of knots would leave fewer wraps over the limits. This comes before any hop, even one that would save a knot.
- A `start` is applied last, to the windings that the design would have without any. One that begins at its nail stays as it is. Else one that ends there is wound backwards, with its hops on the same stretches. Else a loop through it begins and ends there, going the same way round, from where it first lists that nail. That winding comes first, the others keep their order, and the other colors are unchanged.
- A color that can't start at its nail is wound as it would be without the `start`. Such colors get a note each, in order, in a paragraph just before "Tie on…".
- A loop's knot doesn't move to its `start` if that would break rule 3 or rule 8. A `start` never changes another color's hops. The starts are judged together, so one knot can take the place that another leaves, or block the run that another opens.
- A `start` names a nail by any of its names, with a plain number that doesn't count on around a ring. If a color has two, the last holds. One with no thread above it, or with no such row or nail, is a mistake.
- A knot is a wrap. A nail has one wrap for each time that it's listed in the instructions, in any color.
- No hop joins the same two nails as a chord of its own color, even where this costs a knot.
- A color is known by its name, and a name can begin only one thread. Two threads with different names may wind the same chord, even in the same shade.
- Nails less than 0.5 mm apart are one nail. It goes by its name in the first of its rows, even in a hop along another, and the instructions list its other names. It has the lowest of its rows' limits. A nail that's this close to two earlier nails is one with the first of them, and those two stay separate.
- A row has at least two nails, at least 1 mm apart. A coordinate, length or angle is at most a million, either way from zero.
- A rule that would join a nail to itself gives no chord there. A rule that gives no chords at all is a mistake.
- `for FIRST..LAST` includes LAST, and division rounds down. A product with no `*` binds first, so `12/2n` is `12/(2n)`.
- If `hops`, `allow`, `board` or a nail's own limit is given twice, the last one holds for the whole design.
- Every color's chords get their room on the nails before any hop does. After that, earlier colors have first choice.
- Room that's freed by leaving out a needless hop or knot is offered to the later colors, in order. One takes it only where that saves it a knot, and never pushes out another color's hops.
- The runs that rule 8 calls for are added last, in the room that's left, and a design with none to add is wound as the first search left it. They move no other color's hops or knots. Each color takes all that it can before the next begins, and room that they free is offered from the first color on.
- A closed circuit of hops may stay, if each hop in it passes rule 4.
- A run of hops is chosen along one row, though the thread may leave it midway, for a chord or for a run that crosses it. It may go out to a loop and come back the same way, and two runs may follow each other, so the sequence can have more hops together than `hops` says.
- A winding's length is its straight stretches, plus the allowance for each nail listed and for two knots, each in whole picometers, and the sum is rounded up to a centimeter. A color's length is the sum of its windings'.
- The preview numbers every nail of a row, or every 5th, 10th, 50th and so on, leaving out those that an earlier row names. If that leaves none, it numbers the next nails that are the row's own. A row that's first for no nail has no labels.
- A label that would hide a nail or a label, leave the picture, or be nearer to another nail moves to its row's other side, or closer in, or else goes. A row keeps one label with its name even where that has to hide something. A label needs only to be nearest to its own nail, by any margin.
- If that one label would leave the preview, it has an end beside its nail, and runs straight away from the row, or level or upright. It's squeezed lengthwise if it's too long for all of those, or by up to a tenth to find a better place.
- Two rings or two lines that lie along each other, to within about a hundredth of the board's size, have the row's name on every label if both have labels. The later row is numbered on the other side, whichever way each runs. In a chain of lines that each lie along the next, the sides alternate from the earliest line.
- The preview is never saved over the design's file, whether the command names it or reads it with `- < FILE`. It can't tell where a pipe's text came from. If the preview can't be saved, no instructions are printed.
- A template's grid is the smallest that covers the level rectangle around all the nails, spare ones too, and is centered on it. Each nail is measured to a thousandth of a millimeter, and an exact fit fits. An odd thousandth of room goes to the left or the top.
- The paper lies sideways only if that takes fewer sheets. A nail on the line between tiles belongs to the right-hand or lower one, and an empty tile is saved too.
- A sheet is exactly the paper's size, and nothing on it comes within 6 mm of the edge. It shows the nails up to 10 mm beyond its tile, and each label that's wholly in that area along with its nail.
- A sheet's labels are in 3 mm type. A row has every nail numbered if they're at least 6 mm apart, and else every 5th, 10th, 50th and so on: the first that are, in a straight line, where the row's shape puts them. A ring's last number stays if it's 6 mm from 0. Otherwise the preview's rules hold, with rows lying along each other if they're within about 2.5 mm.
- On a sheet, a label with no other room points straight away from its nail, and only goes if that has no room either. A name that's longer than three of its row's steps tries that first. A label across a cut is on both sheets, in the same place.
- Each sheet names every row that's first for a nail in its tile, at a numbered nail if one has room, and else at another. No label is cut short: a name that's too long for the paper is squeezed lengthwise, and stays 3 mm high.
- A sheet is never saved over the design or this run's preview, under any name. If a sheet can't be saved, no instructions are printed, and the files that were saved before it stay.
- A sheet isn't saved through a symbolic link of its name, since that would change another file. That's exit 3, or 2 if the link leads to the design or the preview without leaving the template's folder.
- No symbolic link is followed out of the template's folder. A design or a preview whose path takes one is denied, with exit 2 or 3, and has to be named by where it really is.
- Sheets that are left from a larger template stay.
