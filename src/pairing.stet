// Pairs up the loose ends along a row. Taking the nearest pair first can strand the ends on either
// side of it, so this looks at the whole row at once.

// The best choice among the gaps so far.
data Score { pairs: Int, hops: Int }

fn Score.beats(self, other: Score) -> Bool { (@pairs, -@hops) > (other.pairs, -other.hops) }

// Each gap lies between two loose ends, and shares one of them with the next gap. It holds the
// number of hops that would cross it, or none if it can't be crossed. The last gap leads back to
// the first end. Returns the gaps that make the most pairs, and then the fewest hops.
pub fn gaps_to_cross(gaps: [Size?]) -> List<Size> {
  if gaps.size < 2 { return [] }

  // The first gap and the last share an end, so at least one of them is left out.
  (early_score, early) = best_in_line(gaps[..gaps.size - 1])
  (late_score, late) = best_in_line(gaps[1..])
  if late_score.beats(early_score) { late.map(index => index + 1) } else { early }
}

fn best_in_line(gaps: [Size?]) -> (Score, List<Size>) {
  // best[i] is the best score for the first i ends, and gap i joins ends i and i + 1.
  var best = List.filled(2, Score { pairs: 0, hops: 0 })
  for index, gap in gaps {
    var score = best[index + 1]
    if gap is some(hops) {
      crossing = Score { pairs: best[index].pairs + 1, hops: best[index].hops + hops }
      if crossing.beats(score) { score = crossing }
    }

    best.push(score)
  }

  var crossed = List<Size>(), ends = gaps.size + 1
  while ends >= 2 {
    if best[ends] == best[ends - 1] {
      ends -= 1
    } else {
      ends -= 2
      crossed.push(ends)
    }
  }

  (best[gaps.size + 1], crossed.reversed())
}
