// Compares the search with a model that tries every choice, on drawn contests that are more tangled
// than a board's.
import random

fn knots_on(contest: Contest, is_made: [Bool], nail: Size, except: Size? = none) -> Int {
  var count = 0
  for index, move in contest.moves {
    if index != except and nail == if is_made[index] { move.to } else { move.from } { count += 1 }
  }

  count
}

fn is_blocked(contest: Contest, is_made: [Bool], blockade: Blockade) -> Bool {
  blockade.blocks.any(
    block => knots_on(contest, is_made, block.nail, blockade.own) >= block.knot_count
  )
}

fn is_allowed(contest: Contest, is_made: [Bool]) -> Bool {
  for nail, room in contest.room {
    if knots_on(contest, is_made, nail) > room { return false }
  }

  contest.blockades.all(blockade => is_blocked(contest, is_made, blockade))
}

// The first choice that's allowed and begins this way, with each move made before it's left unmade.
fn best_choice(contest: Contest, beginning: List<Bool> = []) -> List<Bool>? {
  if beginning.size < contest.moves.size {
    return best_choice(contest, beginning + [true]) else best_choice(contest, beginning + [false])
  }

  if is_allowed(contest, beginning) { beginning } else { none }
}

// `has_choices` says whether a run may have several blocks, or a knot of its own.
fn draw_contest(edit rng: random.Rng, has_choices: Bool) -> Contest {
  nails: List<Size> = List.filled_by(rng.between(3, 7), nail => nail)
  var contest = Contest { moves: [], room: [], blockades: [] }
  for color in 0..rng.between(2, 9) {
    ends = rng.sample(nails, 2)
    contest.moves.push(Move { color, from: ends[0], to: ends[1] })
  }

  unmade = List.filled(contest.moves.size, false)
  contest.room = nails.map(nail => knots_on(contest, unmade, nail) + [0, 0, 1, 9][rng.below(4)])
  for _ in 0..rng.below(10) {
    var blockade = Blockade { blocks: [], own: none }
    if has_choices and rng.chance(0.4) { blockade.own = rng.below(contest.moves.size) }
    for nail in rng.sample(nails, if has_choices { rng.between(1, 3) } else { 1 }) {
      knot_count = knots_on(contest, unmade, nail, blockade.own) + rng.below(2)
      blockade.blocks.push(Block { nail, knot_count })
    }

    if is_blocked(contest, unmade, blockade) { contest.blockades.push(blockade) }
  }

  contest
}

test "the best choice is found, with a try for each choice of the later moves" (seed: u32) {
  var rng = random.new(seed)
  for _ in 0..50 {
    contest = draw_contest(edit rng, has_choices: true)
    expect choose(contest, most_tries: 1 << (contest.moves.size - 1)) == best_choice(contest)
  }
}

test "one try is enough where each run has just one nail to block it" (seed: u32) {
  var rng = random.new(seed)
  for _ in 0..50 {
    contest = draw_contest(edit rng, has_choices: false)
    expect choose(contest, most_tries: 1) == best_choice(contest)
  }
}

test "a search that gives up still keeps the rules, and makes any move that fits" (seed: u32) {
  var rng = random.new(seed)
  for _ in 0..50 {
    contest = draw_contest(edit rng, has_choices: true)
    is_made = choose(contest, most_tries: rng.between(1, 3))
    expect is_allowed(contest, is_made)
    if is_made.has(false) {
      expect not is_allowed(contest, List.filled(is_made.size, true))
    }

    for index in 0..is_made.size {
      var more = copy is_made
      more[index] = true
      expect more == is_made or not is_allowed(contest, more)
    }
  }
}

// The first move opens 41 runs. Forty can each be blocked in two ways, and the last can't be at
// all.
test "a move is given up where there are too many choices to try" {
  var contest = Contest {
    moves: [Move { color: 0, from: 0, to: 1 }],
    room: [1, 1, 0, 80],
    blockades: [],
  }

  first = Block { nail: 0, knot_count: 1 }
  for _ in 0..40 {
    var blockade = Blockade { blocks: [first], own: none }
    for _ in 0..2 {
      blockade.blocks.push(Block { nail: contest.room.size, knot_count: 1 })
      contest.moves.push(Move { color: contest.moves.size, from: 3, to: contest.room.size })
      contest.room.push(1)
    }

    contest.blockades.push(blockade)
  }

  contest.blockades.push(Blockade { blocks: [first, Block { nail: 2, knot_count: 1 }], own: none })
  expect choose(contest, most_tries: 1024) == [false] + List.filled(80, true)
}
