// The main channel, which may be anywhere in a made forest, and in several pieces.
import browser
import ../rules/flood { Flood }
import ../rules/grid { Direction }
import ../rules/spread { Passage }
import ./brush { Pen }
import ./outline { Outline }
import ./space { center_of, point, project, scatter }
import ./water { Waters }

// Which way a tile's arrows run, if it has any.
type Arrows = absent | along_row | along_column

table arrows_of(current: Direction?) -> Arrows {
  none                       => :absent
  some(:east) or some(:west) => :along_row
  else                       => :along_column
}

// Some tiles of the channel that lie side by side in a row.
data Stretch { first: Int, length: Int, arrows: Arrows }

// Each piece of the channel has one stretch that bears its name.
pub type Channel { pub readonly tiles: List<Int>, shape: Outline, labels: List<Stretch> }

// The labels keep clear of the dolphins, the logs and the trees as they are at the start. They
// go on arrows only where every bare tile has one.
pub fn Channel.new(start: Flood, dolphins: [Int]) -> Channel {
  land = start.forest
  is_channel = land.tiles.map(tile => tile.is_channel)
  is_bare = List.filled_by(
    land.grid.size,
    tile => is_channel[tile]
      and not land.tiles[tile].has_tree
      and land.tiles[tile].branch is none
      and not start.logs.has(tile)
      and not dolphins.has(tile),
  )

  var stretches = List<Stretch>()
  for first in 0..land.grid.size {
    if not is_channel[first] { continue }
    arrows = arrows_of(land.tiles[first].current)
    var length = 1
    while is_bare[first]
        and arrows != :along_column
        and land.grid.step(first + length - 1, :east) is some(next)
        and is_bare[next]
        and arrows_of(land.tiles[next].current) == arrows {
      length += 1
    }

    stretches.push(Stretch { first, length, arrows })
  }

  var labels = List<Stretch>()
  stretches.sort_by(
    stretch => (is_bare[stretch.first], stretch.arrows == :absent, stretch.length, stretch.first)
  )
  while stretches.pop() is some(best) {
    ways: List<Passage> = List.filled_by(land.grid.size, tile => if tile == best.first {
      :source
    } else if is_channel[tile] {
      :open
    } else {
      :closed
    })

    piece = spread.reached(land.grid, ways)
    stretches.retain(stretch => not piece[stretch.first])
    labels.push(best)
  }

  tiles = List.filled_by(land.grid.size, tile => tile).filter(tile => is_channel[tile])
  Channel { tiles, shape: outline.trace(land.grid, is_channel, 1), labels }
}

// It's drawn over the ground, so that no bank hides its edge. That turns to gold once the channel
// is where the dolphins have to go.
pub fn draw(pen: Pen, channel: Channel, waters: Waters, is_goal: Bool, time: F64) {
  color = if is_goal { "#ffe08a" } else { "#e6fbff" }
  brush.trace_flat(pen, channel.shape, waters.level())
  brush.fill(pen, "rgb(4 66 140 / 0.45)")
  if is_goal {
    brush.stroke(pen, "rgb(255 216 102 / {0.25 + 0.12 * (time * 3.0).sin()})", 0.24)
  }

  brush.stroke(pen, "#06305c", 0.12)
  brush.stroke(pen, color, 0.055)
  draw_streaks(pen, waters, time)
  for stretch in channel.labels { draw_label(pen, stretch, waters, color) }
}

fn draw_streaks(pen: Pen, waters: Waters, time: F64) {
  land = waters.after.forest
  for tile, spot in land.tiles {
    if not spot.is_channel { continue }
    for index in 0..2 {
      life = (time * 0.35 + scatter(tile, index)).floor_mod(1.0)
      head =
        center_of(land.grid, tile) + point(life * 0.6 - 0.15, scatter(tile, index + 4) * 0.7 - 0.35)
      streak = [head - point(0.3, 0.0), head].map(place => project(place, waters.level()))
      brush.line(pen, streak, "rgb(225 250 255 / {1.8 * life * (1.0 - life)})", 0.025)
    }
  }
}

fn draw_label(pen: Pen, stretch: Stretch, waters: Waters, color: Str) {
  middle =
    center_of(waters.after.forest.grid, stretch.first) + point(F64(stretch.length - 1) / 2.0, 0.0)
  center = project(middle, waters.level())
  pen.save()
  (east, south) = (project(point(1.0, 0.0), 0.0), project(point(0.0, 1.0), 0.0))
  if stretch.arrows == :along_column {
    pen.transform(-south.x, -south.y, east.x, east.y, center.x, center.y)
  } else {
    pen.transform(1, east.y, 0, 1, center.x, center.y)
  }

  if stretch.arrows == :absent and stretch.length >= 3 {
    // At full size on three tiles, its first letter would be under the beak of a dolphin beside it.
    size = if stretch.length == 3 { 0.25 } else { 0.3 }
    brush.label(pen, "MAIN CHANNEL", point(0.0, 0.0), size, color)
  } else {
    // The two words stand far enough apart for any arrows to run between them.
    size = if stretch.length == 1 { 0.15 } else if stretch.arrows == :absent { 0.25 } else { 0.19 }
    offset = match stretch.arrows {
      :absent => 0.55 * size
      :along_row => 0.25
      :along_column => 0.29
    }

    brush.label(pen, "MAIN", point(0.0, -offset), size, color)
    brush.label(pen, "CHANNEL", point(0.0, offset), size, color)
  }

  pen.restore()
}
