# Notes

## Open questions
None.

## Rules that must always hold
1. Every chord that my rules give is wound exactly once in its color, and I'm given no chord that I didn't ask for.
2. A hop only goes to the next nail along a row, and it's marked as a hop.
3. No hop touches a nail that ends up over its limit, counting all of my colors.
4. Every hop that I'm asked to make saves me tying off. Without any one hop, or two across the same gap, its color would need more windings, in any order.
5. I never tie off where the same chords and hops could be wound on without it, or where one more open run of hops would save it, made once or there and back. README.md says what's open.
6. If I cut the length that's printed, I don't run out of thread.
7. The preview shows the same threads and knots that the instructions have me wind and tie.
8. Every label, in the preview or on a sheet, is wholly inside its picture, and stands beside the nail that the instructions call by it.
9. Printed at 100% and joined along their outlines, the sheets have a cross for every nail that I'm told to wrap, within 0.01 mm of its place, and no other crosses.
10. Asking for a template changes no winding, and never costs me my design.
11. A color with a `start` is first tied on at that nail, or else I get its note, and never both. It costs me no extra knot or thread. Where starts compete for room, earlier colors come first, and a refused start costs no other color its own. Rules 3 and 5 come before any start, and README.md gives the limit on the search.
12. The program is allowed just the design, the preview and the template's folder.
13. My design means the same, whichever line ends it's saved with.

## Other rules

### The design
- A row has at least two nails, at least 1 mm apart. A coordinate, length or angle is at most a million, either way from zero.
- Nails less than 0.5 mm apart are one nail. It goes by its name in the first of its rows, even in a hop along another, and the instructions list its other names. A nail that's this close to two earlier nails is one with the first of them, and those two stay separate.
- A name can begin only one thread. Two threads with different names may wind the same chord, even in the same shade.
- A rule that would join a nail to itself gives no chord there. A rule that gives no chords at all is a mistake.
- `for FIRST..LAST` includes LAST, and division rounds down. A product with no `*` binds first, so `12/2n` is `12/(2n)`.
- If `hops`, `allow`, `board` or a nail's own limit is given twice, the last one holds for the whole design.
- A `start` names a nail by any of its names, with a plain number that doesn't count on around a ring. One with no thread above it, or with no such row or nail, is a mistake.

### The windings
- Every color's chords get their room on the nails first. The loops' knots come next, even ahead of a hop that would save a knot, and one color's knot moves to make room for another's. Then come the hops, where earlier colors have first choice.
- Room that's freed by leaving out a needless hop or knot is offered to the later colors, in order. One takes it only where that saves it a knot, and never pushes out another color's hops.
- The runs that rule 5 calls for are added last, in the room that's left, and move no other color's hops or knots. Each color takes all that it can before the next begins, and room that they free is offered from the first color on.
- No hop joins the same two nails as a chord of its own color, even where this costs a knot.
- A run is chosen along one row, though the thread may leave it midway, for a chord or for a run that crosses it. A closed circuit of hops may stay, if each hop in it passes rule 4.
- A `start` is applied to the windings that the design would have without any. One that begins at its nail stays as it is. Else one that ends there is wound backwards, with its hops on the same stretches. Else a loop through it goes the same way round, from where it first lists that nail. The color's other windings keep their order, and the notes are in the order of the colors.
- A winding's length is its straight stretches, plus the allowance for each nail listed and for two knots, rounded up to a centimeter. A color's length is the sum of its windings'.

### The labels
- A row has a number on every nail, or on every 5th, 10th, 50th and so on, leaving out those that an earlier row names. If that leaves none, it numbers the next nails that are its own, and a row that's first for no nail has no labels. A sheet takes the first of those steps that's at least 6 mm, in a straight line where the row's shape puts the nails, and keeps a ring's last number if it's 6 mm from 0.
- A label that would hide a nail or a label, leave the picture, or be nearer to another nail moves to its row's other side, or closer in. On a sheet it then points straight away from its nail, which a name that's longer than three of its row's steps tries first. If it still has no room, it goes. It needs only to be nearest to its own nail, by any margin.
- A row keeps one label with its name, even where that has to hide something. On sheets it has one in each tile where it's first for a nail, at a numbered nail if one has room. A name that would leave the preview has an end beside its nail, and runs straight away from the row, or level or upright. A name that's too long for its picture is squeezed lengthwise and keeps its height, and the preview also squeezes one by up to a tenth to find a better place.
- Two rings or two lines that lie along each other have the row's name on every label if both have labels. That's within about a hundredth of the board's size in the preview, and about 2.5 mm on a sheet. The later row is numbered on the other side, whichever way each runs, and in a chain of lines the sides alternate from the earliest.

### The template and the files
- The grid covers the smallest level rectangle around all the nails, spare ones too, and an exact fit fits. An odd thousandth of a millimeter of room goes to the left or the top. The paper lies sideways only if that takes fewer sheets.
- A sheet is exactly the paper's size, and nothing on it comes within 6 mm of the edge. It has each label that's wholly within 10 mm of its tile along with its nail, in 3 mm type, so a label across a cut is on both sheets, in the same place.
- The design is safe from the preview and the sheets under any of its names, and when it's read with `- < FILE`. This run's preview is safe from the sheets under any name too. If a sheet can't be saved, the files that were saved before it stay.
- A sheet isn't saved through a symbolic link of its name, since that would change another file. That's exit 3, or 2 if the link leads to the design or the preview without leaving the template's folder. A design or a preview whose path takes a link out of that folder is denied, with exit 2 or 3, and has to be named by where it really is.
