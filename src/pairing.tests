test "two long pairs beat one short one" {
  expect gaps_to_cross([3, 1, 3, none]) == [0, 2]
  expect gaps_to_cross([3, 1, none]) == [1]
}

test "around a ring, the last gap can be crossed too" {
  expect gaps_to_cross([2, 1, 2, 1]) == [1, 3]
}

type Length = Int where 1 <= it <= 4
type FewGaps = List<Length?> where it.size <= 8

// Returns none if a gap can't be crossed, or an end would be in two pairs.
fn score_of(gaps: [Size?], crossed: [Int]) -> (Int, Int)? {
  var hops = 0
  for index in crossed {
    if crossed.has((index + 1) % gaps.size) { return none }
    hops += try gaps[index]
  }

  (crossed.size, -hops)
}

test "no choice of gaps is better" (lengths: FewGaps) {
  gaps: List<Size?> = lengths.map(length => length.map(hops => Size(hops)))
  choices = List.filled_by(1 << gaps.size, bits => {
    List.filled_by(gaps.size, index => index).filter(index => ((bits >> index) & 1) == 1)
  })

  expect score_of(gaps, gaps_to_cross(gaps).map(index => Int(index)))
    == choices.filter_map(choice => score_of(gaps, choice)).max()
}
