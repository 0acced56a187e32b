# Notes

## Open questions
- **What if the chords alone put a nail over its limit?** The spec wants every chord wound, and refuses only hops. So the chords are wound, the instructions warn of the nail, and no hop touches it.
- **Does a knot count as a wrap?** It takes room on the nail, so it does. A nail has one wrap for each time that it's listed in the instructions, in any color.
- **May a hop run along a chord of its own color?** That chord would then be wound twice, so it may not, even where this costs a knot.

## Rules that must always hold
1. Every chord that my rules give is wound exactly once in its color, and I'm given no chord that I didn't ask for.
2. A hop only goes to the next nail along a row, and it's marked as a hop.
3. No hop touches a nail that ends up over its limit, counting all of my colors.
4. I'm only asked to hop where it saves me tying off.
5. If I cut the length that's printed, I don't run out of thread.
6. The preview shows the same threads that the instructions have me wind.
