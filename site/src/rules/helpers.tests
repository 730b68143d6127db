import ./chart
import ./flood { Flood }
import ./game { Game }

pub fn flood_of(rows: Str) -> Flood {
  drawn = chart.read(rows, 5) catch _ { panic("the chart is wrong") }
  Flood(Frozen.of(drawn.forest), drawn.logs)
}

pub fn at_level(take flood: Flood, level: Int) -> Flood {
  while flood.level < level { flood = flood.raised() }
  while flood.level > level { flood = flood.lowered() }
  flood
}

pub fn game_of(rows: Str, level: Int = 1, last_flood: Int = 1) -> Game {
  drawn = chart.read(rows, 4) catch _ { panic("the chart is wrong") }
  Game.start(drawn, max(last_flood, level), level) else panic("the forest can't start like that")
}
