# Reviews

## 2027-01-07, at 84cd346
Two bugs, both in starts that compete for nearly full nails. Each gives a color its note where its start should be followed. The windings are still sound, and nothing is lost.

### What I tried
- About 85,000 random designs, with and without starts, against a checker of my own. It read back the chords, hops, limits, open runs, lengths, totals, warnings, notes and the preview's knots, and on a quarter of them the sheets' crosses and labels. None failed. The bugs came from designs made by hand.
- Odd text, the edges of numbers and formulas, a design cut short or given twice, and the output piped back in.
- Options in any order, pipes, hard and symbolic links, a folder or a pipe in a sheet's place, and a full disk. Only the pipe below cost me a design.
- Size. The largest ring, of 6,283,185 nails, takes 64 s with its preview. 100 colors on 1,000 nails with `hops 1000` take 13 s, or 62 s with starts. I didn't count that as a real design.
- I looked at two previews and three sheets in a browser.

### Bug 1: a start that can't be followed stops two that can

    ring rim 24 radius 100
    hops 2
    nail rim[2] wraps 5
    nail rim[10] wraps 4
    nail rim[18] wraps 2
    thread gold #e8b84a
      join rim[2] to rim[n] for 5..7 by 2
      join rim[5] to rim[7]
      start rim[2]
    thread teal #30d0c0
      join rim[n] to rim[n + 8] for 2..18 by 8
      start rim[10]
    thread blue #6a6cf0
      join rim[n] to rim[n + 8] for 2..18 by 8
      start rim[2]
    thread red #c03030
      join rim[1] to rim[15]
      join rim[3] to rim[9]
      join rim[11] to rim[19]

**Right:** teal starts at rim.10, blue starts at rim.2, and only gold gets a note. Red hops past those two nails, and each has room for one knot. Without starts, teal's is on rim.2 and blue's is on rim.10, so they only have to change places. Gold's start can't be followed whatever the others do. The ticket has a loop begin at its start, and NOTES.md says that "one knot can take the place that another leaves". Delete gold's `start`, and the program winds just this.

**Seen:** no start is followed, though gold gains nothing by it.

    Note: gold can't start at rim.2.
    Note: teal can't start at rim.10.
    Note: blue can't start at rim.2.

### Bug 2: an earlier color's start gives way to a later one's

    ring rim 24 radius 100
    hops 2
    nail rim[2] wraps 6
    nail rim[10] wraps 2
    nail rim[18] wraps 1
    thread gold #e8b84a
      join rim[2] to rim[n] for 5..7 by 2
      join rim[5] to rim[7] for 0..0
      start rim[2]
    thread teal #30d0c0
      join rim[n] to rim[n + 8] for 2..18 by 8
      start rim[10]
    thread blue #6a6cf0
      join rim[2] to rim[n] for 20..22 by 2
      join rim[20] to rim[22] for 0..0
      start rim[2]
    thread red #c03030
      join rim[1] to rim[15] for 0..0
      join rim[3] to rim[9] for 0..0
      join rim[11] to rim[19] for 0..0

**Right:** gold starts at rim.2, and teal and blue get notes. Teal can never start at rim.10, so its knot stays on rim.2, which then has room for one more. NOTES.md says of starts: "Where they clash, later colors give way first." Delete teal's `start`, and gold does get rim.2.

**Seen:** blue starts at rim.2, and gold and teal get notes.

### For the owner to decide
README.md or NOTES.md names each of these, and I saw each happen.

1. **Should a start be refused because it would let another color save a knot?** Here gold gets its note, though rim.10 has room and no hop touches it. The note gives no reason, and red still takes two windings. The ticket has a loop begin at its start. This is half of the first open question in NOTES.md.

       ring rim 24 radius 100 wraps 2
       thread gold #e8b84a
         join rim[n] to rim[n + 8] for 2..18 by 8
         start rim[10]
       thread red #c03030
         join rim[1] to rim[13]
         join rim[3] to rim[20]

2. **Should the warning say when a start is what overloads a nail?** A five-pointed star with `nail rim[3] wraps 1` and `start rim[3]` prints "Warning: chords put 2 wraps on rim.3, whose limit is 1." The chords put one there, and another start would cure it. Whether to allow it at all is the second open question.
3. **Should a design be denied because it's a symbolic link in the template's folder?** If `link` leads to another folder, `rosette link` works, and `rosette link --template .` gives exit 2, with advice to edit package.stet. A preview that's such a link gives exit 3. The ticket allowed this only for a sheet's name.
4. **Is it all right that two slips lose something with no warning?** `cat d | rosette - --svg d` replaces the design, and `rosette d --svg out > out` loses the instructions. Both give exit 0.
