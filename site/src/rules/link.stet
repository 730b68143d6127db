// The part of a link that follows its #. README.md gives the form.
//
// The tiles come last, and their number is fixed, so a link that's cut short can't pass for
// another. They follow its only full stop, so no part of the advice can pass for them.
import codec
import ./design { BranchHeight, Cell, Design, Extent, Ground, Thing }
import ./grid { Direction }
import ./made { Advice, Made, Name }

const opening = "forest="

// Links that have been sent depend on the order of these four.
const grounds: List<Ground> = [:channel, :land(0), :land(1), :land(2), :land(3), :land(4)]
const branches: List<BranchHeight?> = [none, 2, 3, 4]
const things: List<Thing> = [:nothing, :tree, :log, :mother, :calf]
const currents: List<Direction?> = [none, :north, :east, :south, :west]

table extent_letter(extent: Extent) -> u8 {
  :small => 'S'
  :large => 'L'
}

pub fn write(forest: Made) -> Text {
  claim read(result) == forest

  advice = if forest.advice is some(line) { "~{codec.base64_url(line)}" } else { "" }
  "{opening}{codec.base64_url(forest.name)}{advice}.{write_design(forest.design)}"
}

// This is none if the link is damaged, or its forest breaks the limits.
pub fn read(fragment: Str) -> Made? {
  (texts, some(letters)) = (try fragment.strip_prefix(opening)).cut_last('.') else return none
  (name, advice) = texts.cut('~')
  Made {
    name: try Name.of(try read_text(name)),
    design: try read_design(letters),
    advice: if advice is some(line) { try Advice.of(try read_text(line)) } else { none },
  }
}

fn read_text(encoded: Str) -> Text? {
  bytes = try codec.from_base64_exact(encoded, codec.base64_url_safe)
  try bytes.utf8()
}

// A link that has lost any of its end opens no forest at all.
pub proof fn cut_link_opens_nothing(forest: Made, part: Str) {
  claim if write(forest).starts_with(part) and part.size < write(forest).size { read(part) is none }

  // There's just one full stop, so the part has either none or too few letters after it.
  spec stop = write(forest).size - write_design(forest.design).size - 1
  prove every at, letter in write(forest).bytes { (letter == '.') == (at == stop) }
}

pub fn write_design(design: Design) -> Text {
  claim spells(result, design)
  claim every letter in result.bytes { letter != '.' }

  head: List<u8> = [
    extent_letter(design.extent),
    '0' + u8(design.highest_level),
    '0' + u8(design.level),
  ]
  letters =
    head + design.cells.map(cell => land_letter(cell)) + design.cells.map(cell => top_letter(cell))
  prove every cell in design.cells { read_cell(land_letter(cell), top_letter(cell)) == cell }

  letters.utf8() else panic("the letters are ASCII")
}

spec fn spells(letters: [u8], design: Design) -> Bool {
  size = design.cells.size
  letters.size == 3 + 2 * size
    and letters[0] == extent_letter(design.extent)
    and letters[1] == '0' + design.highest_level
    and letters[2] == '0' + design.level
    and every tile, cell in design.cells {
      read_cell(letters[3 + tile], letters[3 + size + tile]) == cell
    }
}

fn read_design(letters: [u8]) -> Design? {
  claim if result is some(design) { spells(letters, design) }
  claim every design: Design {
    if spells(letters, design) { result == design }
  }

  mark = try letters.first()
  extent = try Extent.all.first_where(extent => extent_letter(extent) == mark)
  size = extent.grid().size
  if letters.size != 3 + 2 * size { return none }
  var cells = List<Cell>()
  for tile in 0..size {
    invariant cells.size == tile and every earlier, cell in cells {
      read_cell(letters[3 + earlier], letters[3 + size + earlier]) == cell
    }

    cells.push(try read_cell(letters[3 + tile], letters[3 + size + tile]))
  }

  Design.of(extent, cells, Int(letters[1]) - '0', Int(letters[2]) - '0')
}

fn land_letter(cell: Cell) -> u8 {
  'a' + u8(place_in(grounds, cell.ground) + grounds.size * place_in(branches, cell.branch))
}

fn top_letter(cell: Cell) -> u8 {
  'a' + u8(place_in(things, cell.thing) + things.size * place_in(currents, cell.current))
}

fn place_in<T: Equal>(choices: [T], choice: T) -> Int {
  choices.find(choice) else panic("every choice is listed")
}

fn read_cell(land_mark: u8, top_mark: u8) -> Cell? {
  if land_mark is not 'a'..='x' or top_mark is not 'a'..='y' { return none }
  (land, top) = (Int(land_mark - 'a'), Int(top_mark - 'a'))
  Cell {
    ground: grounds[land % grounds.size],
    branch: branches[land / grounds.size],
    current: currents[top / things.size],
    thing: things[top % things.size],
  }
}
