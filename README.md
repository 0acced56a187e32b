# Nails and Thread Rosettes

`rosette` plans string art, in which straight threads between nails suggest curves. You lay out lines and rings of numbered nails, and give rules such as "join each nail to its double". It works out an order to wind the thread in that needs few knots, and tells you how much of each color to cut. It can also draw a preview, and a template that shows where to drive the nails.

## Your first design

A design is a short text file. This one is examples/heart.nails:

    ring rim 12 radius 100 wraps 4
    thread gold #e8b84a
      join rim[n] to rim[2n]

It puts 12 nails on a ring named rim, with a radius of 100 mm, and allows up to four wraps of thread on each. Then it joins each nail to its double in gold thread. Build the program and run it, from the top of this project:

    stet build -o tmp/rosette
    tmp/rosette examples/heart.nails

It prints the instructions:

    color  length  chords  merged  hops  knots  knots saved
    gold   1.83 m      10       1     4      2            8

    Tie on at the first nail of each winding, wrap the others in order, and tie off at the last.
    A ~ marks a hop: reach that nail along the row, from its neighbor.

    gold, winding 1 of 1: cut 1.83 m
        1:   rim.7   rim.2  ~rim.3   rim.6   ~rim.5    rim.10  ~rim.9   rim.6   rim.0  ~rim.1
       11:   rim.2   rim.4   rim.8   rim.10   rim.11

So you cut 1.83 m of gold, tie it to nail 7, take it across to nail 2, go along the ring to nail 3, and carry on until you tie it off at nail 11. The number at the left of each line helps you keep your place. There are larger designs in examples/.

## What the words mean

- A **row** is a ring or a line of nails.
- A **chord** is a straight thread between two nails that one of your rules asks for. If a color asks for the same chord again, it's **merged** with the first, and is wound only once.
- A **winding** is one piece of thread. It has a **knot** where you tie it on, and another where you tie it off.
- A **loop** is a winding that ends on the nail where it began, so it could be tied at any of its nails.
- A **hop** is a short extra thread from a nail to its neighbor in a row. The program adds hops where they join two windings into one, and "knots saved" says how many more knots you'd tie without them. A **run** is one or more hops along a row.
- A **wrap** is one visit of the thread to a nail. A nail has one for each time that the instructions list it, in any color, so a knot is a wrap too. You can give a nail a **limit** on its wraps, and a hop that would exceed it is refused. Chords that exceed it are still wound, and you get a warning.

## The preview and the nail template

This saves a preview and a template as well as printing the instructions:

    tmp/rosette examples/heart.nails --svg tmp/heart.svg --template tmp/sheets

The preview is an SVG of the finished board, at full size. Its hops are dashed, and its knots are small rings. A nail is numbered in the first of its rows, as it is in the instructions.

The template is a set of full-size sheets, named `sheet-1.svg`, `sheet-2.svg` and so on in reading order. The program makes their folder if needed, replaces sheets of those names, and leaves other files alone. The paper is `a4`, unless you add `--paper letter` or `--paper a3`. With a template, this comes before the instructions:

    Nails: 12 to drive and 0 spare, within 200 by 200 mm
    Template: a4 upright, 2 across and 1 down. Print at 100%.
      sheet-1.svg: 5 to drive
      sheet-2.svg: 7 to drive

Print the sheets at 100%, and check the 100 mm bar with a ruler. Each sheet has one tile of the board inside an outline, and shows 10 mm beyond it to help you line it up. Cut along the outlines and tape the tiles together, the empty ones too. Drive a nail at each cross. A ring marks a spare nail, which no winding uses.

## Writing a design

Each statement is on its own line, and `//` begins a comment. A line ends at a line feed, a carriage return, or the pair of them. Lengths are in millimeters, x goes right, y goes down, and nails are numbered from 0.

| Statement | What it does |
|-|-|
| `ring NAME COUNT radius R [at X,Y] [turn DEGREES] [wraps LIMIT]` | It adds a ring, numbered clockwise from the top, or from where it's turned to. |
| `line NAME COUNT from X,Y to X,Y [wraps LIMIT]` | It adds a line, with a nail at each end. |
| `nail ROW[NUMBER] wraps LIMIT` | It gives one nail its own limit, in place of its row's. A nail has no limit unless you give one. |
| `thread NAME #RRGGBB` | It begins a color, which lies on top of the earlier ones. |
| `join ROW[FORMULA] to ROW[FORMULA] [for FIRST..LAST [by STEP]]` | It asks for a chord in that color for each n. Without `for`, n takes each number of the first row, and a join with no n in either formula asks for its chord once. |
| `start ROW[NUMBER]` | It names the nail where that color is first tied on. If there are two, the last holds. |
| `hops N` | It says how many nails along a row one run may go. Runs may follow each other, so more hops can come together. It's 3 unless you say, and 0 turns hops off. |
| `allow LENGTH per wrap`, `allow LENGTH per knot` | They allow extra thread, which is 5 and 100 unless you say. |
| `board #RRGGBB` | It sets the preview's background. |

A formula uses n, whole numbers, `+ - * / %` and parentheses, as in `2n + 1` or `30 - n/2`. Counting goes on around a ring, and a chord that would fall off the end of a line is skipped. Rows that meet share a nail.

## Where a color starts

Under a `thread`, `start rim[11]` names the nail where that color is first tied on. It can be either end of one of the color's windings, or any nail of a loop. That winding comes first, and is wound backwards or begun elsewhere on its loop as needed. It takes no more knots or thread, and the other colors stay as they are.

Where a color can't start there, it's wound as usual, and you get a note just before "Tie on…":

    Note: gold can't start at rim.6.

That happens midway along a winding with two ends, and on a nail that the color never wraps. It also happens where moving a loop's knot would put a nail that a hop touches over its limit, or would make room for a run that saves another color a knot. A start may put a nail that no hop touches over its limit, and then you get the usual warning.

Where loops compete for nearly full nails, the first color gets its start if any choice among the later colors' starts allows it. Given that, so does the second, and so on. So a start that's refused costs no other color its own, within the limit that's given below.

## Limits and warnings

### Knots
The search goes on until no open run, made once or there and back, would leave a color with fewer windings. A run is open if it goes along one row, from one nail of that color's chords to another, within `hops N` and along none of those chords, and each of its nails has room for the wraps that it would add.

That isn't always the fewest knots possible. Another choice of hops, or two more runs together, may leave fewer. So a larger `hops` or a looser limit can, rarely, cost knots.

### Starts
Where a start would open a run, other starts may block the run again, and there can be too many ways to try. The search gives up on a color's start after 1,024 choices that each leave a run open. That's always enough if no more than ten later colors have starts. Past the limit, a color may get its note though some choice would allow its start, and a later start that's refused may be what used up its tries.

### Size
A `for` may give n up to ten million values, and a template may take up to 100 sheets. The search's time grows with the number of nails times `hops N`.

### Files
The instructions need a file of their own, apart from the preview and the sheets. `--svg out > out` loses the instructions, with no warning.

You can give `-` as the design, to read it from standard input. The program can't tell where a pipe's text came from, so `cat d | rosette - --svg d` replaces the design, also with no warning.

The program is allowed just the design, the preview and the template's folder. It follows no symbolic link out of that folder, so a sheet's name that's such a link gives exit 3, wherever it leads.

### Exit codes
The exit code is 1 for a mistake in the design, 2 for a wrong option or a design that can't be read, and 3 for output that can't be written. It's also 2 if a template would take more than 100 sheets, if a file would be saved over the design, or if a sheet would be saved over the preview.

## What's proved, and what's tested

What's proved holds for every design, and `stet prove` checks the proofs. What's tested has been tried on examples and on generated designs, by `stet test --scripts`.

### Checked each time that the program runs
The search for hops and windings isn't proved. Its plan is checked before anything is printed or saved, and if that fails, the program stops with a panic. It's proved that no plan gets by without the check, and that one that passes keeps these rules:
- Each of a color's chords is wound exactly once, and anything else that's wound is a hop.
- A hop joins two neighboring nails of a row.
- No hop touches a nail that ends up over its limit, counting every color.
- Without any one hop, or two across the same gap, a color would need more windings, in any order.
- No order of a color's chords and hops has fewer windings.

That the search always finds a plan that passes is only tested. The check doesn't ask that a hop is made wherever one would save a knot, or whether three or more hops could be left out together.

### Proved, and where each proof stops
| What's proved | What it leaves to tests |
|-|-|
| A rule that's accepted adds just the chords that its formulas give for its range, in exact arithmetic, and loses none. Asking for a chord again, from either end, adds no second one. | It's only tested that the design's text is read into the right rows, limits, allowances, colors, starts, formulas and ranges, and that only mistakes are refused. |
| A nail's limit is its own, or else the lowest of the rows that it's in. | Which rows share a nail is only tested. |
| A row lists its nails once each, in the order of their numbers, and each stands within 0.5 mm of where the row's shape puts that number. | Where a ring or a line puts each number is only tested. |
| After "Tie on…" and the line about hops, the instructions list each winding of the plan and nothing else: its color, its length, and its nails in order, with a ~ on just those that a hop reaches. A nail's name fits no other nail. | The totals, the warnings, the list of shared nails, and the layout in lines and columns are only tested. |
| A color with a `start` is first tied on at that nail, or else gets its note, and never both. | Whether it gets the start or the note, which way it's then wound, and the order of its other windings are only tested. |
| A `start` costs no extra knot or thread, and doesn't change a color that has no `start`. | It's only tested that the printed totals are the same. |
| The length printed for a winding covers its straight stretches and its allowances, with less than a centimeter over. Each of those is worked out in floating point, and counted in whole picometers. | A color's total length is only tested. |
| Each color's group in the preview has a line for each of its chords and then for each of its hops, between the right nails, and then a ring on the first and the last nail of each winding, all to a thousandth of a millimeter. | The colors, the dashes, the frame and the nails are only tested. |
| A label's text is its nail's name in the instructions, or the number from that name. | Which nails get labels, and that each is drawn beside its nail, are only tested. |
| A template's grid is centered on a rectangle that holds every nail, and has no more rows or columns than it takes to cover that. Each tile is the paper less 20 mm on each side. A nail on the line between tiles is in the right-hand or lower one. | It's only tested that the saved sheets use this grid and the paper that you asked for, and that the rectangle is the smallest. So are the papers' sizes, which way the paper lies, measuring a nail to a thousandth of a millimeter, and the printed counts. |
| A sheet has a mark for each nail in its tile or up to 10 mm beyond, at its measured place from the tile's corner: a cross if a winding lists the nail, and else a ring. | The sheet's size, outline, place, bar and labels are only tested, and so is that those add no cross. |
| The instructions, the preview and the template come from the same checked plan. A run of the program that succeeds has printed all of the instructions. | It's only tested that the preview and every sheet are saved, that no instructions are printed if one can't be, that nothing is saved over the design, and that no sheet is saved over the preview. |

### Only tested
Most of the right-hand column is compared with a separate model, by reading back the instructions and the preview of generated designs. Those have up to four rings and lines that may meet or overlap, and use every operator, `for`, `by`, `at`, `turn`, limits, allowances and starts.

The preview's labels are read back too. It's only tested that each stands beside the nail that it names, that each is wholly inside the picture, that every row in the instructions is named, that lines along each other are numbered on opposite sides, and that labels keep clear of each other and of the nails. Their widths are estimated, since the viewer chooses the font.

The sheets of generated designs are joined along their outlines and read back. It's only tested that each label stands beside its nail, is whole, and joins up across a cut, and that each sheet names its rows.

With `hops 0`, the tests find the fewest knots possible. With hops, they try every open run on generated designs, and find none that would save a knot. These are only tested too:
- Each run keeps within `hops N`.
- Earlier colors have first choice of the room on the nails. That's tested on examples.
- Without a `start`, loops are tied where they put the fewest wraps over the limits.
- Leaving out needless hops costs no color a knot, and frees their room.
- The check refuses no good plan.
- A design means the same, whichever line ends it's saved with.

Starts are compared with a model on small boards that are nearly full. These are only tested:
- They open no run that would save a knot.
- Each color in turn gets its start if any choice among the later ones allows it. The model tries every choice.
- Deleting a refused start changes no winding.
- Even past the search's limit, all of the starts are followed if they can be together, and a loop's start is refused only where moving that one knot as well would break a rule about hops.
