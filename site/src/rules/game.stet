// One attempt at a forest: the two dolphins, and what the player may do.
import ./chart { Chart }
import ./drift { Course }
import ./flood { Flood, are_on_separate_tiles }
import ./forest { lowest_level }
import ./grid { Grid }
import ./spread { Distance, Passage }

part proofs/game

pub table Tide | by: Int {
  rise         | 1
  fall         | -1
}

pub type Dolphin = mother | calf
pub type Refusal = no_such_level | aground(Dolphin) | under_branch(Dolphin)

pub type Game {
  pub readonly water: Flood,
  pub readonly mother: Int,
  // Once the two have met, the calf is always on its mother's tile.
  pub readonly calf: Int,
  pub readonly changes: Int,
}
  // Neither dolphin is ever stranded.
  claim can_swim(@water, @mother) and can_swim(@water, @calf)
  // Whatever the player does, the forest stays the same, no change is taken off the count, and a
  // calf that has been found is never left behind.
  claim every method {
    @water.forest == old @water.forest
      and @changes >= old @changes
      and (if old @mother == old @calf { @mother == @calf })
  }

// A dolphin needs water below her and air above her, and can't share a tile with a tree or a log.
pub fn can_swim(water: Flood, tile: Int) -> Bool {
  claim if result {
    water.surfaces[tile] > water.forest.tiles[tile].ground
      and (if water.forest.tiles[tile].branch is some(branch) { water.surfaces[tile] < branch })
  }

  // Nothing else keeps her out.
  claim if water.forest.grid.has(tile) {
    result == (water.forest.tiles[tile].is_clear(water.surfaces[tile]) and not water.logs.has(tile))
  } else {
    not result
  }

  water.forest.grid.has(tile)
    and water.forest.tiles[tile].is_clear(water.surfaces[tile])
    and not water.logs.has(tile)
}

// The water one level higher or lower, before any log has drifted.
pub fn moved_water(water: Flood, tide: Tide) -> Flood? {
  claim (result is not none)
    == (lowest_level <= water.level + tide.by <= water.forest.highest_level)
  claim if result is some(moved) {
    moved.level == water.level + tide.by
      and moved.logs == water.logs
      and moved.forest == water.forest
  }

  match tide {
    :rise if water.level < water.forest.highest_level => water.raised()
    :fall if water.level > lowest_level => water.lowered()
    else => none
  }
}

// Whether a flood came to this tile, and its water couldn't all run off as the river fell.
pub spec fn is_left_wet(chart: Chart, last_flood: Int, level: Int, tile: Int) -> Bool {
  ground = chart.forest.tiles[tile].ground
  flood.is_connected(chart.forest, max(last_flood, lowest_level), tile)
    and (ground < level or not flood.has_outlet(chart.forest, chart.logs, ground, tile))
}

// Whether a dolphin could begin on this tile. Below a branch, the water has to have run off.
pub spec fn has_room_at_start(chart: Chart, last_flood: Int, level: Int, tile: Int) -> Bool {
  chart.forest.grid.has(tile)
    and is_left_wet(chart, last_flood, level, tile)
    and not chart.forest.tiles[tile].has_tree
    and not chart.logs.has(tile)
    and (if chart.forest.tiles[tile].branch is some(branch) {
      level < branch and flood.has_outlet(chart.forest, chart.logs, branch - 1, tile)
    })
}

// A forest starts as an earlier flood has left it. That came up to `last_flood`, and went down to
// `level`. The result is none if those levels don't suit the chart.
pub fn starting_water(chart: Chart, last_flood: Int, level: Int) -> Flood? {
  claim terminates
  claim if result is some(water) {
    water.forest == chart.forest
      and water.logs == chart.logs
      and water.level == level
      and every tile in 0..chart.forest.grid.size {
        water.is_wet(tile) == is_left_wet(chart, last_flood, level, tile)
      }
  }

  claim if are_on_separate_tiles(chart.forest, chart.logs)
      and lowest_level <= level <= last_flood <= chart.forest.highest_level {
    result is not none
  }

  if not are_on_separate_tiles(chart.forest, chart.logs) { return none }
  var water = Flood(Frozen.of(chart.forest), chart.logs)
  while water.level < last_flood {
    invariant every tile in 0..chart.forest.grid.size { water.is_wet(tile) == water.is_river[tile] }

    water = try moved_water(water, :rise)
  }

  while water.level > level {
    invariant water.forest == chart.forest and water.logs == chart.logs
    invariant every tile in 0..chart.forest.grid.size {
      water.is_wet(tile) == is_left_wet(chart, last_flood, water.level, tile)
    }

    water = try moved_water(water, :fall)
  }

  if water.level == level { water } else { none }
}

// The result is none if there's no such water, or it has no room for one of the dolphins.
pub fn Game.start(chart: Chart, last_flood: Int, level: Int) -> Game? {
  claim terminates
  claim if result is some(start) {
    (start.mother, start.calf, start.changes) == (chart.mother, chart.calf, 0)
      and start.water.forest == chart.forest
      and start.water.logs == chart.logs
      and start.water.level == level
  }

  claim if result is some(start) {
    every tile in 0..chart.forest.grid.size {
      start.water.is_wet(tile) == is_left_wet(chart, last_flood, level, tile)
    }
  }

  // No chart is turned down without a reason.
  claim if are_on_separate_tiles(chart.forest, chart.logs)
      and lowest_level <= level <= last_flood <= chart.forest.highest_level
      and has_room_at_start(chart, last_flood, level, chart.mother)
      and has_room_at_start(chart, last_flood, level, chart.calf) {
    result is not none
  }

  water = try starting_water(chart, last_flood, level)
  proof outlet_gives_headroom(water, chart.mother)
  proof outlet_gives_headroom(water, chart.calf)
  if not can_swim(water, chart.mother) or not can_swim(water, chart.calf) { return none }

  Game { water, mother: chart.mother, calf: chart.calf, changes: 0 }
}

pub fn Game.have_met(self) -> Bool { @mother == @calf }

pub fn Game.is_won(self) -> Bool {
  claim result == (@mother == @calf and @water.forest.tiles[@calf].is_channel)

  // Nobody wins in a pool, or with the calf left behind.
  claim if result {
    every who: Dolphin { @water.is_river[@tile_of(who)] }
  }

  @have_met() and @water.forest.tiles[@mother].is_channel
}

pub fn Game.tile_of(self, dolphin: Dolphin) -> Int {
  match dolphin {
    :mother => @mother
    :calf => @calf
  }
}

// Whether the logs end up where they are in this game, and are never on a dolphin on the way.
pub spec fn ends_in(course: Course, after: Game) -> Bool {
  course.last() == after.water.logs
    and every logs in course { not logs.has(after.mother) and not logs.has(after.calf) }
}

// Returns the course that the logs took, so that whatever shows it needn't work it out again.
pub fn Game.change(edit self, tide: Tide) -> Course {
  claim terminates

  // A change is refused just when there's no such level, or it would strand one of the dolphins.
  claim succeeds
    == (moved_water(old @water, tide) is some(moved)
      and can_swim(moved, old @mother)
      and can_swim(moved, old @calf))
  claim if fails { identical(self, old self) }
  claim if succeeds {
    @water.level == old @water.level + tide.by and @changes == old @changes + 1
  }

  claim if succeeds and moved_water(old @water, tide) is some(moved) {
    @water.surfaces == moved.surfaces and result == drift.course(moved, [@mother, @calf])
  }

  // The water changes only where the river can get in, or where it can get out.
  claim if succeeds {
    every tile, surface in @water.surfaces {
      is_reached = match tide {
        :rise => flood.is_connected(@water.forest, @water.level, tile)
        :fall => flood.has_outlet(@water.forest, old @water.logs, @water.level, tile)
      }

      surface == if is_reached { @water.level } else { (old @water.surfaces)[tile] }
    }
  }

  claim if succeeds { result.first() == old @water.logs and ends_in(result, self) }
  claim @mother == old @mother and @calf == old @calf and @water.forest == old @water.forest

  // A log that a branch is holding down stays below that branch.
  claim every at, log in old @water.logs {
    @water.forest.tiles[log].has_headroom(@water.surfaces[log]) or @water.logs[at] == log
  }

  // A refusal gives a true reason.
  claim if fails :no_such_level { moved_water(old @water, tide) is none }
  claim if fails :aground(who) {
    moved_water(old @water, tide) is some(moved) and not moved.is_wet(@tile_of(who))
  }

  claim if fails :under_branch(who) {
    moved_water(old @water, tide) is some(moved)
      and not moved.forest.tiles[@tile_of(who)].has_headroom(moved.surfaces[@tile_of(who)])
  }

  moved = moved_water(@water, tide) else fail Refusal.no_such_level
  check_safe(moved, :mother, @mother)
  check_safe(moved, :calf, @calf)
  course = drift.course(moved, [@mother, @calf])
  @water = moved.with_logs(course[course.size - 1])
  @changes += 1
  course
}

fn check_safe(water: Flood, dolphin: Dolphin, tile: Int) {
  if not water.is_wet(tile) { fail Refusal.aground(dolphin) }
  if not can_swim(water, tile) { fail Refusal.under_branch(dolphin) }
}

// Takes the mother to the next tile, if she can swim there. Swimming is free.
pub fn Game.swim(edit self, tile: Int) -> Bool {
  claim result == (@water.forest.grid.are_neighbors(old @mother, tile) and can_swim(@water, tile))
  claim if result { @mother == tile } else { identical(self, old self) }
  claim @calf == if old @mother == old @calf { @mother } else { old @calf }
  claim identical(@water, old @water) and @changes == old @changes

  if not (@water.forest.grid.are_neighbors(@mother, tile) and can_swim(@water, tile)) {
    return false
  }

  if @have_met() { @calf = tile }
  @mother = tile
  true
}

// Whether a chain of tiles that a dolphin can swim on leads from one tile to the other.
pub spec fn can_reach(water: Flood, from: Int, to: Int) -> Bool {
  spread.is_reached(water.forest.grid, swimming_ways(water, from), to)
}

// Whether each tile of a route is one that a dolphin can swim to from the tile before.
pub spec fn is_swim(water: Flood, from: Int, route: [Int], to: Int) -> Bool {
  (route.last() else from) == to and every at, tile in route {
    can_swim(water, tile)
      and water.forest.grid.are_neighbors(if at == 0 { from } else { route[at - 1] }, tile)
  }
}

// For each tile, whether a dolphin at `from` could swim there.
pub fn swimming_range(water: Flood, from: Int) -> List<Bool> {
  claim result.size == water.forest.grid.size
  claim every tile, is_in_range in result { is_in_range == can_reach(water, from, tile) }

  spread.reached(water.forest.grid, swimming_ways(water, from))
}

// The way that a click takes. It leaves a waiting calf alone if it can, since the calf may be
// needed where it is, to stop a log.
pub fn Game.route_to(self, goal: Int) -> List<Int>? {
  require @water.forest.grid.has(goal)
  claim terminates
  claim (result is not none) == can_reach(@water, @mother, goal)
  claim if result is some(route) { is_swim(@water, @mother, route, goal) }

  // If any swim goes round the waiting calf, so does the route, and no such swim is shorter.
  claim every other: List<Int> {
    if @mother != @calf and is_swim(@water, @mother, other, goal) and not other.has(@calf) {
      result is some(route) and not route.has(@calf) and route.size <= other.size
    }
  }

  // A route is the shortest of all swims, unless it's going round the waiting calf. There's no swim
  // at all if there's no route.
  claim every other: List<Int> {
    if is_swim(@water, @mother, other, goal) {
      result is some(route)
        and (route.size <= other.size or (@mother != @calf and not route.has(@calf)))
    }
  }

  if not @have_met() and shortest_swim(@water, @mother, goal, @calf) is some(detour) {
    proof spread.reaches_more(
      @water.forest.grid,
      swimming_ways(@water, @mother, shunned: @calf),
      swimming_ways(@water, @mother),
    )
    return detour
  }

  shortest_swim(@water, @mother, goal, none)
}

// The tiles of a shortest swim that keeps off `shunned`, leaving out the one that it starts from.
fn shortest_swim(water: Flood, from: Int, goal: Int, shunned: Int?) -> List<Int>? {
  require water.forest.grid.has(from) and water.forest.grid.has(goal) and shunned != from
  claim terminates
  claim (result is not none)
    == spread.is_reached(water.forest.grid, swimming_ways(water, from, shunned), goal)
  claim if result is some(route) {
    is_swim(water, from, route, goal) and every tile in route { tile != shunned }
  }

  claim every other: List<Int> {
    if is_swim(water, from, other, goal) and (every tile in other { tile != shunned }) {
      result is some(route) and route.size <= other.size
    }
  } by {
    swim_is_within(water, from, other, goal, shunned)
  }

  passages = swimming_ways(water, from, shunned)
  came_from = spread.ways(water.forest.grid, passages)
  proof spread.stays_inside(water.forest.grid, passages, came_from.map(way => way is not none))

  var route = List<Int>(), tile = goal
  while tile != from {
    decreases water.forest.grid.size + 1 - route.size
    invariant if route.size > 0 { came_from[tile] is not none and came_from[goal] is not none }
    invariant is_swim_backward(water, tile, route, goal)
    invariant is_nearer_by(water.forest.grid, passages, tile, goal, route.size)

    proof saves_no_more(water.forest.grid, passages, tile, goal, route.size, Distance {
      steps: water.forest.grid.size,
    })

    route.push(tile)
    tile = try came_from[tile]
  }

  route.reversed()
}

fn swimming_ways(water: Flood, from: Int, shunned: Int? = none) -> List<Passage> {
  List.filled_by(water.forest.grid.size, tile => if tile == from {
    :source
  } else if tile != shunned and can_swim(water, tile) {
    :open
  } else {
    :closed
  })
}
