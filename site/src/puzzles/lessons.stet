// The first forests, each of which brings in one rule. rules/chart.stet has the key to the charts.
import ./puzzle { Puzzle }

pub const lessons: List<Puzzle> = [
  Puzzle {
    name: "Over the Bank",
    advice: "Your calf is cut off in a pool. Raise the river over the bank, and bring it back to the main channel. To swim, click the water or use the arrow keys.",
    par: 2,
    level: 1,
    highest_level: 3,
    chart: """
      4T 4  4   4T 4  4  4  4   4T 4  4
      4  4  3   3  3  2  1  1   2  4  4T
      4  3  3T  3  2  1  0  0C  1  3  4
      3  3  2   2  2  1  1  1   1  3  3
      3T 2  1   1  2  2  2  2   2  2  3T
      1  1  0   0  1  1  1  2   2  1  2
      0~ 0~ 0~  0~ 0~ 0~ 1  1   1  1  1
      0~ 0~ 0~M 0~ 0~ 0~ 0~ 0~  0~ 0~ 0~
      """,
  },
  Puzzle {
    name: "Under the Boughs",
    advice: "A branch closes the way once the water reaches the number on it. Slip under while the river is low.",
    par: 4,
    level: 3,
    highest_level: 3,
    chart: """
      4T 4  4  4   4T 4  4  4   4  4T 4
      4  3  1  0   0  1  1  0   0C 2  4
      4  2  1  0   0  0  1  0   0  1  4T
      4T 2  1  0   1  1  2  1   1  2  3
      3  3  2  0   2  3  3  3   3  3  3
      3  3  2T 0/2 2T 3  2  2   2  2  3T
      1  1  1  0   1  1  1  0~  0~ 1  1
      0~ 0~ 0~ 0~  0~ 0~ 0~ 0~M 0~ 0~ 0~
      """,
  },
  Puzzle {
    name: "Still Water",
    advice: "A pool that's cut off stays as high as its lowest rim, however far the river falls. Only one of these branches will let you by.",
    par: 4,
    level: 1,
    highest_level: 3,
    chart: """
      4T 4  4  4   4T 4  4   4  4T  4  4  4T
      4  3  2  1   1  0  0C  0  1   1  3  4
      4  2  1  1   1  1  1   0  0   1  2  4
      4T 3  3T 1/3 3T 3  3   3T 0/2 3T 3  4T
      3  2  1  1   1  1  1   0  0   1  2  3
      3  2  2  1   1  2  2   1  1   2  2  3
      2T 2  2  2   2  2  2   2  2   2  2  2
      1  0~ 0~ 1   1  1  1   1  0~  0~ 1  1
      0~ 0~ 0~ 0~  0~ 0~ 0~  0~ 0~M 0~ 0~ 0~
      """,
  },
  Puzzle {
    name: "Driftwood",
    advice: "A log plugs the creek. Whenever the river moves, floating logs drift along the arrows as far as they can.",
    par: 4,
    level: 1,
    highest_level: 3,
    chart: """
      4T 4  4   4T 4  4   4   4T 4  4  4
      4  2  0C  0  0  0   0   1  3  3  4T
      4  2  1   1  2  2T  0/2 2T 3  3  3
      4T 3  2   2  3  3   0o> 2> 2> 2v 3
      3  3  3   3  3  2   0   1  2  2  3
      2  2  2T  2  3  2T  0/2 2T 3  3  3T
      1  0~ 0~  1  1  1   0   1  1  2  2
      0~ 0~ 0~M 0~ 0~ 0~  0~  0~ 0~ 0~ 0~
      """,
  },
  Puzzle {
    name: "The Dam",
    advice: "Low water would strand the calf. Float the log into the gap first, and it will come down as a dam that keeps the pool full.",
    par: 7,
    level: 2,
    highest_level: 3,
    hour: :evening,
    chart: """
      4T 4  4   4T 4  4   4  4  4T 4  4  4T
      4  3  0   0  1  2   1  1  1  2  3  4
      4  1  0   0  1  2   1  1C 1  1  3  4T
      4T 1  0   1  2  3   2  1  1  2  3  4
      3  2  0   2  3  3   2  1  3  3  3  3
      3  2T 0/2 2T 3  2o> 2> 1  1T 1  2  3T
      2  1  0   1  3  3   3  3  3  1  1  2
      0~ 0~ 0~  0~ 1  2   2  2  1  0~ 0~ 1
      0~ 0~ 0~  0~ 0~ 0~M 0~ 0~ 0~ 0~ 0~ 0~
      """,
  },
  Puzzle {
    name: "Stand in the Current",
    advice: "Left alone, this log will plug the only way in. A drifting log stops at a dolphin, so choose where you wait.",
    par: 1,
    level: 1,
    highest_level: 3,
    hour: :evening,
    chart: """
      4T 4  4   4T 4  4   4  4   4T 4  4  4T
      4  3  3   3  3  3   1  0C  0  1  3  4
      4  2  2   2  3  2   1  0   0  1  3  4T
      4T 1  1ov 1  2  3   2  1   1  2  3  4
      3  1  1v  1  2  3   3T 1/3 3T 3  3  3
      3  1  0>  0> 1> 1>  1> 1^  2  2  3  3T
      2  1  0   0  1  1   1  2   2  2  2  2
      0~ 0~ 0~  0~ 1  1   1  1   0~ 0~ 0~ 1
      0~ 0~ 0~  0~ 0~ 0~M 0~ 0~  0~ 0~ 0~ 0~
      """,
  },
  Puzzle {
    name: "Held Fast",
    advice: "Logs never rise through branches. This one is caught underwater, and won't drift until the river lets it go.",
    par: 5,
    level: 3,
    highest_level: 3,
    hour: :evening,
    chart: """
      4T 4  4   4T 4  4  4     4  4T 4  4  4T
      4  2  1   0  1  2  1     1  1  2  3  4
      4  1  0C  0  1  2  0     0  1  3  3  4T
      4T 2  1   1  2  3  1     2  2  3  3  4
      3  3  3   3  3  3T 1ov/3 3T 3  3  3  3
      3  2  2   2  3  2  1>    2> 2> 1  2  3T
      2T 1  1   2  2  2  1     2  2  2  2  2
      1  0~ 0~  0~ 1  1  0     1  1  0~ 0~ 0~
      0~ 0~ 0~M 0~ 0~ 0~ 0~    0~ 0~ 0~ 0~ 0~
      """,
  },
  Puzzle {
    name: "The Keystone",
    advice: "The current runs straight through this gap and out to the river. A log comes down wherever it is when the water leaves it.",
    par: 7,
    level: 2,
    highest_level: 3,
    hour: :evening,
    chart: """
      4T 4   4  4T 4  4   4  4  4T  4  4  4T
      4  2   1  1  1  2   1  0  0   1  3  4
      4  1   1C 1  1  2   1  0  0   1  3  4T
      4T 2   1  1  2  3   2  1  0   2  3  4
      3  3   3  1T 3  3   3  2  0   2  3  3
      3  2o> 2> 1v 3  3   3  2T 0/2 2T 3  3T
      2  2   2  0v 1  2   2  1  0   1  2  2
      1  1   0~ 0~ 0~ 1   1  0~ 0~  0~ 0~ 1
      0~ 0~  0~ 0~ 0~ 0~M 0~ 0~ 0~  0~ 0~ 0~
      """,
  },
]
