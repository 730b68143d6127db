import ./chart
import ./flood { Flood }

pub fn flood_of(rows: Str) -> Flood {
  drawn = chart.read(rows, 5) catch _ { panic("the chart is wrong") }
  Flood(Frozen.of(drawn.forest), drawn.logs)
}

pub fn at_level(take flood: Flood, level: Int) -> Flood {
  while flood.level < level { flood = flood.raised() }
  while flood.level > level { flood = flood.lowered() }
  flood
}
