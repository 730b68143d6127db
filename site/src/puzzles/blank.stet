// What a new forest begins as: the least that can be played.
import ../rules/made { Made }
import ./puzzle { Puzzle }

const blank = Puzzle {
  name: "New forest",
  advice: "",
  par: 1,
  level: 1,
  highest_level: 3,
  chart: """
    1  1  1   1  1  1  1  1  1  1  1  1
    1  1  1   1  1  1  1  1  1  1  1  1
    1  1  1   1  1  1  1  1  0C 1  1  1
    1  1  1   1  1  1  1  1  1  1  1  1
    1  1  1   1  1  1  1  1  1  1  1  1
    1  1  1   1  1  1  1  1  1  1  1  1
    1  1  1   1  1  1  1  1  1  1  1  1
    1  1  1   1  1  1  1  1  1  1  1  1
    0~ 0~ 0~M 0~ 0~ 0~ 0~ 0~ 0~ 0~ 0~ 0~
    """,
}

pub fn forest() -> Made { blank.as_made() }
