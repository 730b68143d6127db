import ../puzzles/all { puzzles }
import ./chart
import ./design { Design }
import ./flood { Flood }
import ./game { Game, Tide }
import ./solver

pub fn flood_of(rows: Str) -> Flood {
  chart = chart.read(rows, 5) catch _ { panic("the chart is wrong") }
  Flood(Frozen.of(chart.forest), chart.logs)
}

pub fn at_level(take flood: Flood, level: Int) -> Flood {
  while flood.level < level { flood = flood.raised() }
  while flood.level > level { flood = flood.lowered() }
  flood
}

pub fn game_of(rows: Str, level: Int = 1, last_flood: Int = 1) -> Game {
  chart = chart.read(rows, 4) catch _ { panic("the chart is wrong") }
  Game.start(chart, max(last_flood, level), level) else panic("the forest can't start like that")
}

pub fn copy_of(name: Str) -> Design {
  (puzzles.first_where(puzzle => puzzle.name == name) else panic("there's no such forest")).design()
}

// Draws these rows in the north-west corner of a large forest, with bare high ground all round.
pub fn design_of(rows: Str, highest_level: Int = 2, level: Int = 1) -> Design {
  words = rows.lines().map(line => line.words().list())
  padded = List.filled_by(
    9,
    row => List.filled_by(12, column => words.get(row)?.get(column) else "4").join(" "),
  )
  whole = chart.read(padded.join("\n"), highest_level) catch _ { panic("the chart is wrong") }
  Design.from_chart(whole, level) else panic("the chart breaks the limits")
}

// It takes both dolphins to stop the logs, so the mother has to swim round her calf.
pub fn two_logs() -> Design {
  design_of("""
    4   0   0    0
    4   0   0ov  0
    4   0M  0Cv  0
    4   4   0v   0
    0~  1   1    0
    4   4   0^   0
    4   4   0o^  4
    """)
}

// Four logs ride one long current, and can be stopped almost anywhere along it.
pub fn tangle() -> Design {
  rows = """
    0o> 0>  0o> 0> 0> 0> 0> 0> 1> 0> 0> 0v
    0v  2o< 2<  0< 0< 0< 0< 0< 0< 0< 0< 0<
    1>  1o> 0>  0> 0> 0> 0> 0> 2> 0> 0> 0v
    0v  0<  0<  0< 1< 1< 0< 0< 1< 0< 0< 0<
    0>  1>  0>  1> 0> 0> 0> 0> 0> 0> 0> 0v
    0v  2<  1<  0< 0< 1< 1< 0< 2< 0< 0< 0<
    0>  0>  0>  0> 1> 1> 1> 0> 1> 0> 0> 1v
    0~M 1<  0<  2< 1< 0< 1< 2< 0< 2< 2< 4
    0~  0~  0~  0~ 0~ 0~ 0~ 0~ 0~ 0~ 4  0~C
    """
  design_of(rows, highest_level: 4)
}

// The tile in this column and row, counted from 1 as a player does.
pub fn at(design: Design, column: Int, row: Int) -> Int {
  (row - 1) * design.extent.columns + column - 1
}

type Key = (List<Int>, List<Int>, Int, Int)

fn key_of(attempt: Game) -> Key {
  (attempt.water.surfaces, attempt.water.logs, attempt.mother, attempt.calf)
}

// Every position that a player could get into, and the fewest changes that win from each. It's
// found one stroke at a time, with none of the solver's shortcuts.
pub type Survey {
  pub readonly positions: List<Game> = [],
  numbers: Map<Key, Int> = Map(),
  // For each position, those that lead to it, and the changes that the move costs.
  ways_in: List<List<(Int, Int)>> = [],
  fewest: List<Int?> = [],
}

pub fn Survey.new(start: Game) -> Survey {
  var survey = Survey {}, done = 0
  _ = survey.number_of(start)
  while done < survey.positions.size {
    attempt = copy survey.positions[done]
    for next in moves_from(attempt) {
      number = survey.number_of(next)
      survey.ways_in[number].push((done, next.changes - attempt.changes))
    }

    done += 1
  }

  survey.work_back_from_wins()
  survey
}

fn moves_from(attempt: Game) -> List<Game> {
  if attempt.is_won() { return [] }
  var found = List<Game>()
  for tile in attempt.water.forest.grid.neighbors(attempt.mother) {
    var swum = copy attempt
    if swum.swim(tile) { found.push(swum) }
  }

  for tide in Tide.all {
    var changed = copy attempt
    _ = changed.change(tide) catch _ { continue }
    found.push(changed)
  }

  found
}

fn Survey.number_of(edit self, attempt: Game) -> Int {
  if @numbers.get(key_of(attempt)) is some(number) { return number }
  @numbers[key_of(attempt)] = @positions.size
  @positions.push(attempt)
  @ways_in.push([])
  @fewest.push(none)
  @positions.size - 1
}

fn Survey.work_back_from_wins(edit self) {
  var queue = Deque<(Int, Int)>()
  for number, attempt in @positions {
    if attempt.is_won() { queue.push_back((number, 0)) }
  }

  while queue.pop_front() is some((number, changes)) {
    if @fewest[number] is some(known) and known <= changes { continue }
    @fewest[number] = changes
    for (earlier, cost) in @ways_in[number] { queue.push_back((earlier, changes + cost)) }
  }
}

// This is none at a dead end.
pub fn Survey.changes_left(self, attempt: Game) -> Int? {
  @fewest[@numbers.get(key_of(attempt)) else panic("the survey missed a position")]
}

// Swims as a click on the goal does, which stops at a win.
pub fn swim_to(edit attempt: Game, goal: Int) {
  for tile in attempt.route_to(goal) else panic("a hint points out of reach") {
    if not attempt.is_won() { expect attempt.swim(tile) }
  }
}

// Does as the hints say until the game is won, and gives the changes that it took.
pub fn follow_hints(take attempt: Game, limit: Int = solver.most_positions) -> Int {
  while not attempt.is_won() {
    match solver.hint(attempt, limit: limit) {
      :fetch_calf => swim_to(edit attempt, copy attempt.calf)
      :swim_home(tile) => swim_to(edit attempt, tile)
      :change(move) => {
        swim_to(edit attempt, move.tile)
        _ = attempt.change(move.tide) catch _ { panic("a hint's change was refused") }
      }
      :dead_end | :cannot_tell => panic("the hints gave out")
    }
  }

  attempt.changes
}
