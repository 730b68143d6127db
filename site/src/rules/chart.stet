// Reads a forest from a chart, which has a line for each row of tiles and a word for each tile.
//
// A word begins with the height of the ground, and any of these may follow it:
//
//     ~        the main channel           o    a log
//     T        a tree                     M    the mother
//     /3       a branch at height 3       C    the calf
//     ^ > v <  a current
import ./forest { Forest, Height, Tile, lowest_level }
import ./grid { Direction, Grid }

// The logs are in reading order, which is also the order in which they take turns to drift.
pub data Chart { forest: Forest, logs: List<Int>, mother: Int, calf: Int }

pub type ChartError = bad_word(Text) | not_a_rectangle | needs_one_of_each_dolphin | no_river

pub fn read(text: Str, highest_level: Height) -> Chart {
  claim if succeeds {
    every at in 1..result.logs.size { result.logs[at - 1] < result.logs[at] }
  }

  rows = text.lines().map(line => line.words().list())
  width = rows.first()?.size else 0
  if width == 0 or rows.any(row => row.size != width) { fail ChartError.not_a_rectangle }

  words = rows.flat_map(row => row)
  var tiles = List<Tile>()
  for word in words {
    tiles.push(read_tile(word) else fail ChartError.bad_word(word))
  }

  if highest_level < lowest_level or not tiles.any(tile => tile.is_channel) {
    fail ChartError.no_river
  }

  ([mother], [calf]) =
    (marked(words, 'M'), marked(words, 'C')) else fail ChartError.needs_one_of_each_dolphin
  forest = Forest { grid: Grid { width, size: tiles.size }, tiles, highest_level }
  Chart { forest, logs: marked(words, 'o'), mother, calf }
}

fn marked(words: [Str], mark: u8) -> List<Int> {
  var tiles = List<Int>()
  for tile, word in words {
    if word.bytes.has(mark) { tiles.push(tile) }
  }

  tiles
}

fn read_tile(word: Str) -> Tile? {
  (body, branch_text) = word.cut('/')
  ground = try read_height(body.first_bytes(1))
  marks = body.bytes[1..]
  if not marks.all(mark => "~T^>v<oMC".bytes.has(mark)) { return none }

  branch: Height? = if branch_text is some(text) { try read_height(text) } else { none }
  is_channel = marks.has('~')
  if is_channel and ground != 0 { return none }
  if branch is some(height) and height < ground + 2 { return none }

  current = Direction.all.first_where(direction => marks.has(arrow(direction)))
  Tile { ground, is_channel, has_tree: marks.has('T'), branch, current }
}

fn read_height(text: Str) -> Height? { Height.of(try text.parse_digits(10)) }

table arrow(direction: Direction) -> u8 {
  :north => '^'
  :east  => '>'
  :south => 'v'
  :west  => '<'
}
