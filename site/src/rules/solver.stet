// Finds the fewest changes that win from a position. It gives the hints, and spots dead ends.
import ./drift
import ./flood { Flood }
import ./game { Game, Tide, can_swim, moved_water, swimming_range }

// The mother swims to `tile`, fetching the calf first if she can, and then the river moves.
pub data Move { tile: Int, tide: Tide }

// Swimming is free, so a position only has to say which stretch of water the mother is in.
data Position {
  water: Flood,
  mother: Int,
  range: List<Bool>,
  waiting_calf: Int?,
  moves: List<Move>,
}

fn Position.new(take water: Flood, mother: Int, calf: Int?, take moves: List<Move>) -> Position {
  range = swimming_range(water, mother)
  waiting_calf = if calf is some(tile) and not range[tile] { calf } else { none }
  Position { water, mother, range, waiting_calf, moves }
}

fn Position.key(self) -> (List<Int>, List<Int>, Int?, Int?) {
  (@water.surfaces, @water.logs, @range.find(true), @waiting_calf)
}

fn Position.is_way_home(self) -> Bool {
  @waiting_calf is none and @tiles().any(tile => @water.forest.tiles[tile].is_channel)
}

// The nearest come first, so that a hint never sends the mother further than it has to.
fn Position.tiles(self) -> List<Int> {
  var tiles = List<Int>()
  for tile, is_in_range in @range {
    if is_in_range { tiles.push(tile) }
  }

  tiles.sorted_by(tile => @water.forest.grid.distance(@mother, tile))
}

// Where the mother waits decides which water she's left in, and where the logs stop.
fn Position.after(self, tide: Tide) -> List<Position> {
  moved = moved_water(@water, tide) else return []
  if @waiting_calf is some(calf) and not can_swim(moved, calf) { return [] }

  var found = List<Position>()
  for tile in @tiles() {
    if not can_swim(moved, tile) { continue }
    water = drift.settled(moved, [tile, @waiting_calf else tile])
    if found.any(other => other.range[tile] and other.water.logs == water.logs) { continue }
    found.push(Position(water, tile, @waiting_calf, @moves + [Move { tile, tide }]))
  }

  found
}

// This is none at a dead end, and empty if the rest is only swimming.
pub fn solve(attempt: Game) -> List<Move>? {
  start = Position(attempt.water, attempt.mother, attempt.calf, [])
  var seen = Set.of([start.key()]), queue = Deque<Position>()
  queue.push_back(start)
  while queue.pop_front() is some(position) {
    if position.is_way_home() { return position.moves }
    for tide in Tide.all {
      for next in position.after(tide) {
        if seen.has(next.key()) { continue }
        seen.add(next.key())
        queue.push_back(next)
      }
    }
  }

  none
}

pub type Hint = fetch_calf | swim_home(Int) | change(Move) | dead_end

pub fn hint(attempt: Game) -> Hint {
  here = Position(attempt.water, attempt.mother, attempt.calf, [])
  moves = solve(attempt) else return :dead_end
  if not attempt.have_met() and here.waiting_calf is none { return :fetch_calf }
  if moves.first() is some(move) { return :change(move) }
  home = here.tiles().first_where(tile => attempt.water.forest.tiles[tile].is_channel)
  :swim_home(home else panic("a solved position has a way to the channel"))
}
