# Reviews
Bugs 1 to 4 have since been fixed, and the owner has settled questions 1 to 6 as built.

## 2027-01-07, at 84cd346
Two bugs, both in starts that compete for nearly full nails. Each gives a color its note where its start should be followed. The windings are still sound, and nothing is lost.

### What I tried
- About 85,000 random designs, with and without starts, against a checker of my own. It read back the chords, hops, limits, open runs, lengths, totals, warnings, notes and the preview's knots, and on a quarter of them the sheets' crosses and labels. None failed. The bugs came from designs made by hand.
- Odd text, the edges of numbers and formulas, a design cut short or given twice, and the output piped back in.
- Options in any order, pipes, hard and symbolic links, a folder or a pipe in a sheet's place, and a full disk. Only the pipe below cost me a design.
- Size. The largest ring, of 6,283,185 nails, takes 64 s with its preview. 100 colors on 1,000 nails with `hops 1000` take 13 s, or 62 s with starts. I didn't count that as a real design.
- I looked at two previews and three sheets in a browser.

### Bug 1: a start that can't be followed stops two that can

    ring rim 24 radius 100
    hops 2
    nail rim[2] wraps 5
    nail rim[10] wraps 4
    nail rim[18] wraps 2
    thread gold #e8b84a
      join rim[2] to rim[n] for 5..7 by 2
      join rim[5] to rim[7]
      start rim[2]
    thread teal #30d0c0
      join rim[n] to rim[n + 8] for 2..18 by 8
      start rim[10]
    thread blue #6a6cf0
      join rim[n] to rim[n + 8] for 2..18 by 8
      start rim[2]
    thread red #c03030
      join rim[1] to rim[15]
      join rim[3] to rim[9]
      join rim[11] to rim[19]

**Right:** teal starts at rim.10, blue starts at rim.2, and only gold gets a note. Red hops past those two nails, and each has room for one knot. Without starts, teal's is on rim.2 and blue's is on rim.10, so they only have to change places. Gold's start can't be followed whatever the others do. The ticket has a loop begin at its start, and NOTES.md says that "one knot can take the place that another leaves". Delete gold's `start`, and the program winds just this.

**Seen:** no start is followed, though gold gains nothing by it.

    Note: gold can't start at rim.2.
    Note: teal can't start at rim.10.
    Note: blue can't start at rim.2.

### Bug 2: an earlier color's start gives way to a later one's

    ring rim 24 radius 100
    hops 2
    nail rim[2] wraps 6
    nail rim[10] wraps 2
    nail rim[18] wraps 1
    thread gold #e8b84a
      join rim[2] to rim[n] for 5..7 by 2
      join rim[5] to rim[7] for 0..0
      start rim[2]
    thread teal #30d0c0
      join rim[n] to rim[n + 8] for 2..18 by 8
      start rim[10]
    thread blue #6a6cf0
      join rim[2] to rim[n] for 20..22 by 2
      join rim[20] to rim[22] for 0..0
      start rim[2]
    thread red #c03030
      join rim[1] to rim[15] for 0..0
      join rim[3] to rim[9] for 0..0
      join rim[11] to rim[19] for 0..0

**Right:** gold starts at rim.2, and teal and blue get notes. Teal can never start at rim.10, so its knot stays on rim.2, which then has room for one more. NOTES.md says of starts: "Where they clash, later colors give way first." Delete teal's `start`, and gold does get rim.2.

**Seen:** blue starts at rim.2, and gold and teal get notes.

### For the owner to decide
README.md or NOTES.md names each of these, and I saw each happen.

1. **Should a start be refused because it would let another color save a knot?** Here gold gets its note, though rim.10 has room and no hop touches it. The note gives no reason, and red still takes two windings. The ticket has a loop begin at its start. This is half of the first open question in NOTES.md.

       ring rim 24 radius 100 wraps 2
       thread gold #e8b84a
         join rim[n] to rim[n + 8] for 2..18 by 8
         start rim[10]
       thread red #c03030
         join rim[1] to rim[13]
         join rim[3] to rim[20]

2. **Should the warning say when a start is what overloads a nail?** A five-pointed star with `nail rim[3] wraps 1` and `start rim[3]` prints "Warning: chords put 2 wraps on rim.3, whose limit is 1." The chords put one there, and another start would cure it. Whether to allow it at all is the second open question.
3. **Should a design be denied because it's a symbolic link in the template's folder?** If `link` leads to another folder, `rosette link` works, and `rosette link --template .` gives exit 2, with advice to edit package.stet. A preview that's such a link gives exit 3. The ticket allowed this only for a sheet's name.
4. **Is it all right that two slips lose something with no warning?** `cat d | rosette - --svg d` replaces the design, and `rosette d --svg out > out` loses the instructions. Both give exit 0.

## 2027-01-07, a second review, at d7f3777
Two small bugs, both in where labels are drawn. Neither changes a winding or a cross. No code has changed since the first review, so its bugs and questions still stand, and the numbers here go on from there.

### What I tried
- About 570,000 random designs with tight limits, most of them on grids of crossing lines, or on rings or lines that lie along each other. None panicked or hung. On about 165,000 of them, a checker of my own found no open run of up to 12 hops that would save a knot, and, where there was no `start`, no knot that needlessly overloads a nail.
- The preview's labels, read back on about 13,000 random boards. That found bug 4 and question 6. On the 5,400 that have one row, I counted the sheets' numbers too. Only 14 lacked any.
- 3,600 times tables, each with `hops` 1 to 7 and with three limits, to see whether more freedom ever costs knots. See question 5.
- Printing a sheet to PDF from a browser, on each paper. It's one page of the right size.
- Odd paths and file names, new folders within new folders, two runs into one folder at once, and runs that were killed. Those left the old preview or a full-sized new one, and no stray file.
- Other kinds of size: 20,000 single joins, every pair of 2,000 nails, 2,000 spokes, and 3,000 colors. Each took under 3 s. With `hops 999999`, squares on a ring take 12 s for 5,000 nails, and over 70 s for 20,000. README.md names that growth.
- I saw two losses that I didn't count, as no real user is likely to meet them. A `//` comment runs on past a lone carriage return, and silently takes the statements after it. And `rosette d --svg d` does replace the design if an editor saves a new `d` during the run.

### Bug 3: two lines that run opposite ways swap sides, and a label is lost

    line out 11 from 0,0 to 200,0
    line back 10 from 190,0 to 10,0

**Right:** with `--svg`, all 11 of out's labels are on one side, and all 10 of back's are on the other. NOTES.md says of lines that lie along each other: "The later row is numbered on the other side." There's room for that: with `back` written `from 10,0 to 190,0`, the program draws it so.

**Seen:** `back.0` is below the line with `out.0` to `out.8`. `out.9` and `out.10` are above it with `back.2` to `back.9`. `back.1` has no label. The template's sheet mixes the sides in the same way, though it keeps `back.1`. The same happens when the two lines cross the middle of a ring.

### Bug 4: the preview's edge cuts off a row's only label

    line base 21 from 0,200 to 200,200
    line top-right-corner-anchors 4 from 200,0 to 185,0
    thread gold #e8b84a
      join base[n] to top-right-corner-anchors[n % 4]

**Right:** with `--svg`, the short row has a label that can be read whole. NOTES.md has a label move if it would "leave the picture". It lets a row's one name hide something, but not be cut off. The instructions have me wrap all four nails, and this label is all that says which end is 0.

**Seen:** the label is centered 12 mm from the picture's right edge, and Chromium shows about `top-right-corner-ancho`, with no number. The shorter name `bottom-right-corner` loses half of its 0 in the same way. It takes a long name on a row that has few numbered nails, near the edge.

### For the owner to decide
README.md or NOTES.md allows each of these, and I saw each happen.

5. **May allowing more hops cost more knots?** Here `hops 6` gives 2 knots, and `hops 7` gives 6, though the first winding is still allowed. Likewise, `join r[n] to r[5n]` on 48 nails has 4 knots with no limit, and 2 with `wraps 2`. It's rare: 6 of the 3,600 tables did it for `hops`, and 6 for a limit.

       ring r 80 radius 200
       hops 7
       thread t #ff0000
         join r[n] to r[11n]

6. **Should a label have to be clearly nearer to its own nail?** Any margin will do today. In this preview, the inner ring's labels stand between the rings, 9.6 mm from their own nails and 10.4 mm from the outer ones, though the inside is empty. So the nail `outer.15` has "15" on one side and "10" on the other. On a sheet, 20 lines that are 6 mm apart each get a name almost midway between two lines, above its own in the top half, and below it in the bottom half.

       ring outer 60 radius 200
       ring inner 60 radius 180 turn 30
