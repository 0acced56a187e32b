# Nails and Thread Rosettes

`rosette` plans string art. You lay out lines and rings of numbered nails, and give rules such as "join each nail to its double". It merges duplicate chords, links them into continuous windings, and adds hops along the rows where these save tying off. It prints the nail sequence and the length of each color, and draws an SVG preview.

    stet build -o tmp/rosette
    tmp/rosette examples/rosette.nails --svg tmp/rosette.svg

The preview is at full size, so it also serves as a template for the nails. Its hops are dashed, and its knots are small rings. The exit code is 1 for a mistake in the design, 2 for a wrong option or a design that can't be read, and 3 for output that can't be written.

## A small design

    ring rim 12 radius 100 wraps 4
    thread gold #e8b84a
      join rim[n] to rim[2n]

Save that as heart.nails, and `tmp/rosette heart.nails` prints:

    color  length  chords  merged  hops  knots  knots saved
    gold   1.83 m      10       1     4      2            8

    Tie on at the first nail of each winding, wrap the others in order, and tie off at the last.
    A ~ marks a hop: reach that nail along the row, from its neighbor.

    gold, winding 1 of 1: cut 1.83 m
        1:   rim.7   rim.2  ~rim.3   rim.6   ~rim.5    rim.10  ~rim.9   rim.6   rim.0  ~rim.1
       11:   rim.2   rim.4   rim.8   rim.10   rim.11

## Statements

Each is on its own line, and `//` begins a comment. Lengths are in millimeters, x goes right, y goes down, and nails are numbered from 0.

| Statement | Meaning |
|-|-|
| `ring NAME COUNT radius R [at X,Y] [turn DEGREES] [wraps LIMIT]` | A ring, numbered clockwise from the top, or from where it's turned to. |
| `line NAME COUNT from X,Y to X,Y [wraps LIMIT]` | A line, with a nail at each end. |
| `nail ROW[NUMBER] wraps LIMIT` | One nail's own limit, in place of its row's. A nail has no limit unless you give one. |
| `thread NAME #RRGGBB` | Begins a color, which lies on top of the earlier ones. |
| `join ROW[FORMULA] to ROW[FORMULA] [for FIRST..LAST [by STEP]]` | A chord in that color for each n. Without `for`, n takes each number of the first row. |
| `hops N` | How many nails along a row the thread may hop to reach its next chord. It's 3 unless you say, and 0 turns hops off. |
| `allow LENGTH per wrap`, `allow LENGTH per knot` | Extra thread, which is 5 and 100 unless you say. |
| `board #RRGGBB` | The preview's background. |

A formula uses n, whole numbers, `+ - * / %` and parentheses, as in `2n + 1` or `30 - n/2`. Counting goes on around a ring, and a chord that would fall off the end of a line is skipped. Rows that meet share a nail.

## What's proved, and what's tested

These rules are checked on every run, before anything is printed or saved. It's proved that the planner gives out no plan that hasn't passed the check, and that a plan that passes keeps them:
- Each of a color's chords is wound exactly once, and anything else that's wound is a hop.
- A hop joins two neighboring nails of a row.
- No hop touches a nail that ends up over its limit, counting every color.

It's also proved that asking for a chord again, from either end, adds no second one and loses no other.

The rest is only tested: reading a design, working out its chords and each nail's limit, gathering the windings for the check, that the planner always finds a plan that passes, that every hop saves a knot, that each color has the fewest windings that its chords and hops allow, that leaving out needless hops costs no color a knot and frees their room, the lengths, and that the instructions and the preview show the plan. Most of these are compared with a separate model on generated designs.

With `hops 0`, the tests find the fewest knots possible. With hops, the search leaves few knots, but another choice of hops may leave fewer.
