// The last forests, which bring the rules together. rules/chart.stet has the key to the charts.
import ./puzzle { Puzzle }

pub const trials: List<Puzzle> = [
  Puzzle {
    name: "Two Currents",
    advice: "The river goes higher here. Two logs ride two currents, and you can stand in the way of only one at a time.",
    par: 6,
    level: 2,
    highest_level: 4,
    hour: :night,
    chart: """
      4T 4  4   4  4T 4  4   4  4T 4  4   4T
      4  4  4   2v 2< 2< 2o< 2  4  2  2ov 4
      4T 3  2   2v 2  1  1C  1T 1  1  2v  4
      4  3  2   1v 4  1  0   1T 1  1  3v  4T
      4  4T 1/3 1  1  1T 0/2 1  1v 1< 1<  3
      3  2  1   1  1  0  0<  1< 1< 1  2   3
      2  1  1   1  1  0  1   1  1  1  1   2
      0~ 0~ 0~  0~ 0~ 0~ 0~  1  1  0~ 0~  0~
      0~ 0~ 0~M 0~ 0~ 0~ 0~  0~ 0~ 0~ 0~  0~
      """,
  },
  Puzzle {
    name: "The Long Way Round",
    advice: "Two logs dam the calf's pool, and either could end up in your way. Notice which a branch can hold back.",
    par: 8,
    level: 1,
    highest_level: 4,
    hour: :night,
    chart: """
      4T 4  4  4T 4  4  4   4  4T   4   4  4T
      4  3  3  3  4  2v 2<  2< 3<   2C  2  4
      4  2  2  3  4  2v 1   1  2^   2o< 2  4
      4T 1  1  1T 1  1  1<  1< 1<   3   2  3
      3  1  1  1  1T 0  1   1  1^   2ov 2  3
      3  2  1  1  0  0T 1   0  1^   3v  4  4T
      2  2  1  1  0  0  0/2 0T 1^/3 1<  2  3
      1  1  0~ 0~ 0~ 0~ 0~  0~ 2    2   2  2
      0~ 0~ 0~ 0~ 0~ 0~ 0~M 0~ 0~   0~  0~ 0~
      """,
  },
  Puzzle {
    name: "Changing of the Guard",
    advice: "One log is all that keeps the calf's pool full, and it won't stay once the river is up. Another will have to take its place.",
    par: 9,
    level: 1,
    highest_level: 3,
    hour: :night,
    chart: """
      4T 4   4   4T 4  4  4  4   4T 4  4   4T
      4  3   3   2  3  3  3  1T  1  1  1C  4
      4  3   2   2  2  2  3  1ov 2T 2  2   3
      4T 2o> 1>  1> 1> 1> 1> 1v  1  1T 0   3
      3  2   1   1  2  2  1  1v  1  0  0/2 3T
      3  2   0   0< 0< 0< 0< 0<  1  1  1   2
      2T 1   0   0  0  1  1  0   1  1  1   1
      0~ 0~  0~  0~ 0~ 1  1  0~  0~ 0~ 1   1
      0~ 0~  0~M 0~ 0~ 0~ 0~ 0~  0~ 0~ 0~  0~
      """,
  },
  Puzzle {
    name: "The Great Flood",
    advice: "Three logs, three branches, and everything that the river has taught you.",
    par: 12,
    level: 1,
    highest_level: 4,
    hour: :night,
    chart: """
      4T 4   4   4T   4   4  4   4T  4  4  4T 4
      4  2   2   2    4   3  2o> 2>  2v 2  3  4
      4  1C  1ov 0    1/3 2  1   1   1v 1  2  4T
      4  2   2v  1T   1   2< 1<  1<  1< 1  2  4
      4  3   3v  1T   1T  1  1   1   1  1  2  3
      3T 1/4 0>  0v/2 0<  1< 1<  1o< 1  2  3  3T
      2  1   0   0<   0   2  2   2   2  2  2  3
      0~ 0~  0~  0~   0~  1  1   2   2  1  1  2
      0~ 0~  0~M 0~   0~  0~ 0~  0~  0~ 0~ 0~ 0~
      """,
  },
]
