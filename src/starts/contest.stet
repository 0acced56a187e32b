// Chooses which knots move, where they compete for nails. It sees only those knots, and only the
// nails that they could be on, numbered from 0.
//
// Keeping each nail's knots between two bounds is a flow problem, and is solved exactly. A run that
// any of several nails could block is a choice, and trying all such choices can take exponential
// time. So that part of the search has a limit.
import ../moves { Chains, Move }

// This many knots on this nail leave no room for a run.
pub data Block { nail: Size, knot_count: Int }

// The ways to keep a run of hops from opening, any one of which is enough. `own` is the move of the
// run's own color, whose knot is never in its way.
pub data Blockade { blocks: List<Block>, own: Size? }

// `room` is the most knots that each nail may have. With no move made, each has room for its knots,
// and every blockade holds.
pub data Contest { moves: List<Move>, room: List<Int>, blockades: List<Blockade> }

type Search {
  moves: List<Move>,
  moves_at: List<List<Size>>,
  blockades_at: List<List<Blockade>>,

  is_made: List<Bool>,
  knot_counts: List<Int>,
  switched: List<Size> = [],  // the moves that were made or undone, in order

  // What this part of the search has to keep to. A move that's settled can't be switched.
  is_settled: List<Bool>,
  least: List<Int>,
  most: List<Int>,
  tries_left: Int = 0,
}

// Says of each move whether it's made. The first is if any choice of the later ones allows it, then
// the second, and so on. A move is given up once `most_tries` such choices have each opened a run.
// No choice is tried twice.
pub fn choose(contest: Contest, most_tries: Int) -> List<Bool> {
  var search = Search.new(contest)
  indexes: List<Size> = List.filled_by(contest.moves.size, index => index)
  if search.try_switching(indexes, checked: 0) { return search.is_made }

  // A further round can only make a move that was given up, and that fits as the others turned out.
  loop {
    before = copy search.is_made
    search.is_settled = before
    for index in indexes {
      if not search.is_made[index] {
        search.switched.clear()
        search.tries_left = most_tries
        _ = search.try_switching([index], checked: 0)
      }

      search.is_settled[index] = true
    }

    if search.is_made == before { return before }
  }
}

fn Search.new(contest: Contest) -> Search {
  Contest { moves, room, blockades } = contest
  var search = Search {
    moves,
    moves_at: List.filled(room.size, []),
    blockades_at: List.filled(room.size, []),
    is_made: List.filled(moves.size, false),
    knot_counts: List.filled(room.size, 0),
    is_settled: List.filled(moves.size, false),
    least: List.filled(room.size, 0),
    most: room,
  }

  for index, move in moves {
    search.knot_counts[move.from] += 1
    for nail in [move.from, move.to] { search.moves_at[nail].push(index) }
  }

  // A run that just one nail can block leaves no choice, and so takes no tries.
  for blockade in blockades {
    if blockade.own is none and blockade.blocks is [block] {
      search.least[block.nail] = max(search.least[block.nail], block.knot_count)
    } else {
      for block in blockade.blocks { search.blockades_at[block.nail].push(blockade) }
    }
  }

  search
}

fn Search.knot_of(self, index: Size) -> Size {
  if @is_made[index] { @moves[index].to } else { @moves[index].from }
}

fn other_end(move: Move, nail: Size) -> Size {
  if nail == move.from { move.to } else { move.from }
}

// Makes the move, or undoes it.
fn Search.switch(edit self, index: Size) {
  @knot_counts[@knot_of(index)] -= 1
  @is_made[index] = not @is_made[index]
  @knot_counts[@knot_of(index)] += 1
  @switched.push(index)
}

fn Search.back_up_to(edit self, count: Size) {
  for index in @switched.split_off(count) { @switch(index) }
  @switched.truncate(count)
}

// Switches these moves, and any others that it then takes to keep the rules. If it finds no way,
// nothing changes. The first `checked` of `switched` are known to have left no run open.
fn Search.try_switching(edit self, indexes: [Size], checked: Size) -> Bool {
  count = @switched.size
  for index in indexes {
    @switch(index)
    @is_settled[index] = true
  }

  nails = indexes.flat_map(index => [@moves[index].from, @moves[index].to])
  is_done = nails.all(nail => @balance(nail)) and @block_runs(checked)
  if not is_done { @back_up_to(count) }

  is_done
}

// Likewise, to have at least this many knots on a nail.
fn Search.try_filling(edit self, nail: Size, knot_count: Int, checked: Size) -> Bool {
  count = @switched.size
  least = replace(edit @least[nail], knot_count)
  is_done = @balance(nail) and @block_runs(checked)
  if not is_done { @back_up_to(count) }

  @least[nail] = least
  is_done
}

fn Search.block_runs(edit self, checked: Size) -> Bool {
  for position in checked..@switched.size {
    move = @moves[@switched[position]]
    for nail in [move.from, move.to] {
      blockade = @blockades_at[nail].first_where(each => @is_open(each)) else continue
      @tries_left -= 1
      return @block(copy blockade, checked: position)
    }
  }

  true
}

// Either the run's own knot changes places, or it stays and one of the nails fills up. Each way
// that fails is ruled out for the ones after it.
fn Search.block(edit self, blockade: Blockade, checked: Size) -> Bool {
  own = if blockade.own is some(index) and not @is_settled[index] { blockade.own } else { none }
  most = blockade.blocks.map(block => @most[block.nail])
  var is_done = own is some(index) and @tries_left > 0 and @try_switching([index], checked)
  for block in blockade.blocks {
    if is_done or @tries_left <= 0 { break }

    needed = @knots_to_block(blockade, block)
    if needed <= @most[block.nail] {
      is_done = @try_filling(block.nail, needed, checked)
      @most[block.nail] = needed - 1
    }
  }

  if own is some(index) { @is_settled[index] = false }
  for i, block in blockade.blocks { @most[block.nail] = most[i] }
  is_done
}

fn Search.is_open(self, blockade: Blockade) -> Bool {
  blockade.blocks.all(block => @knot_counts[block.nail] < @knots_to_block(blockade, block))
}

// It counts the run's own knot too, if that's on the nail.
fn Search.knots_to_block(self, blockade: Blockade, block: Block) -> Int {
  block.knot_count + Int(blockade.own is some(index) and @knot_of(index) == block.nail)
}

// Brings a nail within its bounds, and takes no other out of its own.
fn Search.balance(edit self, nail: Size) -> Bool {
  while not (@least[nail] <= @knot_counts[nail] <= @most[nail]) {
    for index in @chain_from(nail) else return false { @switch(index) }
  }

  true
}

// The fewest moves to switch that take a knot off a nail with too many, or bring one to a nail with
// too few. Each knot takes the place of another, so only the far end's nail gains or loses one.
fn Search.chain_from(self, origin: Size) -> List<Size>? {
  is_leaving = @knot_counts[origin] > @most[origin]
  var chains = Chains<Size>.new(origin)
  while chains.next_nail() is some(nail) {
    for index in @moves_at[nail] {
      if @is_settled[index] or (@knot_of(index) == nail) != is_leaving { continue }

      next = other_end(@moves[index], nail)
      if not chains.reach(nail, index, next) { continue }

      count = @knot_counts[next]
      can_end = if is_leaving { count < @most[next] } else { count > @least[next] }
      if can_end { return chains.steps_to(next) }
    }
  }

  none
}
