// Finds the fewest changes that win from a position. It gives the hints, and spots dead ends.
import ./drift
import ./flood { Flood }
import ./forest { Forest }
import ./game { Game, Tide, can_swim, moved_water }
import ./spread { Passage }

// The mother swims to `tile`, and then the river moves.
pub data Move { tile: Int, tide: Tide, fetches_calf_first: Bool = false }

// Swimming is free, so a position only has to say which stretch of water the mother is in.
type Position {
  water: Flood,
  mother: Int,
  range: List<Bool>,
  waiting_calf: Int?,
  moves: List<Move>,
}
  // The search never puts her where she couldn't be, or on a calf that's still waiting.
  claim can_swim(@water, @mother) and @waiting_calf != @mother

// Her range ends at a waiting calf, since she can't swim past without its following.
fn Position.new(
  take water: Flood,
  mother: Int,
  waiting_calf: Int?,
  take moves: List<Move>,
) -> Position {
  proved require can_swim(water, mother) and waiting_calf != mother

  passages: List<Passage> = List.filled_by(water.forest.grid.size, tile => if tile == mother {
    :source
  } else if tile == waiting_calf {
    :dead_end
  } else if can_swim(water, tile) {
    :open
  } else {
    :closed
  })

  Position {
    range: spread.reached(water.forest.grid, passages),
    water,
    mother,
    waiting_calf,
    moves,
  }
}

fn Position.of(attempt: Game) -> Position {
  Position(attempt.water, attempt.mother, if attempt.have_met() { none } else { attempt.calf }, [])
}

fn Position.key(self) -> (List<Int>, List<Int>, List<Bool>, Int?) {
  (@water.surfaces, @water.logs, @range, @waiting_calf)
}

// She may fetch a calf that's in reach. The only reason not to is that it could stop a log.
fn Position.choices(take self) -> List<Position> {
  calf = @waiting_calf else return [self]
  if not @range[calf] { return [self] }
  together = Position(@water, @mother, none, @moves)
  if is_in_current(@water.forest, calf) { [together, self] } else { [together] }
}

fn is_in_current(forest: Forest, tile: Int) -> Bool {
  forest.grid.neighbors(tile)
    .any(from => forest.tiles[from].current is some(way) and forest.grid.step(from, way) == tile)
}

fn Position.can_win_by_swimming(self) -> Bool {
  if @waiting_calf is some(calf) and not @range[calf] { return false }
  for tile, is_in_range in game.swimming_range(@water, @mother) {
    if is_in_range and @water.forest.tiles[tile].is_channel { return true }
  }

  false
}

// The nearest come first, so that a hint never sends the mother further than it has to.
fn Position.tiles(self) -> List<Int> {
  var tiles = List<Int>()
  for tile, is_in_range in @range {
    if is_in_range and tile != @waiting_calf { tiles.push(tile) }
  }

  tiles.sorted_by(tile => @water.forest.grid.distance(@mother, tile))
}

// Where the mother waits decides which water she's left in, and where the logs stop.
fn Position.after(self, tide: Tide, fetches_calf_first: Bool) -> List<Position> {
  moved = moved_water(@water, tide) else return []
  if @waiting_calf is some(calf) and not can_swim(moved, calf) { return [] }

  var found = List<Position>()
  for tile in @tiles() {
    if not can_swim(moved, tile) { continue }
    water = drift.settled(moved, [tile, @waiting_calf else tile])
    if found.any(other => other.range[tile] and other.water.logs == water.logs) { continue }
    found.push(
      Position(water, tile, @waiting_calf, @moves + [Move { tile, tide, fetches_calf_first }])
    )
  }

  found
}

// Every position that one more change leads to.
fn Position.successors(take self) -> List<Position> {
  var found = List<Position>()
  waiting_calf = copy @waiting_calf
  for position in @choices() {
    for tide in Tide.all {
      found.append(position.after(tide, position.waiting_calf != waiting_calf))
    }
  }

  found
}

// The search goes on from no more positions than this. It's a count and not a time, so that every
// device gives the same answer.
pub const most_positions = 2000

pub data TooTangled {}

// This is none at a dead end, and empty if the rest is only swimming.
//
// Whether it finds a win depends only on how many positions take fewer changes than the win does,
// and not on the order that they come in. Each move of the best line leaves fewer of those, so a
// search that succeeds at the start goes on succeeding for whoever follows the hints.
pub fn solve(attempt: Game, limit: Int = most_positions) -> List<Move>? {
  claim terminates

  start = Position.of(attempt)
  if start.can_win_by_swimming() { return some([]) }
  var seen = Set.of([start.key()]), frontier: List<Position> = [start]
  while not frontier.is_empty() {
    decreases max(limit - seen.size, 0) + frontier.size.clamp(0, 1)

    var further = List<Position>(), is_past_limit = false
    for arrival in take frontier {
      for next in arrival.successors() {
        key = next.key()
        if seen.has(key) { continue }
        if next.can_win_by_swimming() { return next.moves }
        if seen.size >= limit {
          is_past_limit = true
          continue
        }

        seen.add(key)
        further.push(next)
      }
    }

    if is_past_limit { fail TooTangled {} }
    frontier = further
  }

  none
}

pub type Hint = fetch_calf | swim_home(Int) | change(Move) | dead_end | cannot_tell

pub fn hint(attempt: Game, limit: Int = most_positions) -> Hint {
  found = solve(attempt, limit: limit) catch _ { return :cannot_tell }
  moves = found else return :dead_end
  if moves.first() is some(move) {
    return if move.fetches_calf_first { :fetch_calf } else { :change(move) }
  }

  if not attempt.have_met() { return :fetch_calf }
  home =
    Position.of(attempt).tiles().first_where(tile => attempt.water.forest.tiles[tile].is_channel)
  :swim_home(home else panic("a solved position has a way to the channel"))
}
