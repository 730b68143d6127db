import ../rules/helpers { flood_of }

fn labels_in(rows: Str, dolphins: [Int] = []) -> List<(Int, Int)> {
  Channel(flood_of(rows), dolphins).labels.map(label => (label.first, label.length))
}

test "the label lies on the longest stretch of the channel that has nothing on it" {
  rows = """
    0~ 0~ 0~o 0~ 0~ 0~ 0~ 1
    0M 0C 1   1  1  1  1  1
    """
  expect labels_in(rows) == [(3, 4)]
  expect labels_in(rows, dolphins: [4, 5]) == [(0, 2)]
}

test "each piece of the channel has a label, even if there's a dolphin on all of it" {
  rows = """
    0~M 1  0~
    0C  0~ 1
    """
  expect labels_in(rows, dolphins: [0]).sorted() == [(0, 1), (2, 1), (4, 1)]
}

expect labels_in("1 0~\n0~ 0~M\n0C 1") == [(2, 2)]

test "the label takes a free tile with no arrow over any stretch of arrows" {
  expect labels_in("0~> 0~> 0~> 0~ 0~< 0~M 0C", dolphins: [5]) == [(3, 1)]
  expect labels_in("0~ 0~ 0~v 0~ 0~M 0C", dolphins: [4]) == [(0, 2)]
  expect labels_in("0~> 0~> 0~> 0~v\n0M 0C 1 0~") == [(7, 1)]
}

test "if every free tile has an arrow, the label follows arrows that run one way" {
  expect labels_in("0~> 0~< 0~^ 0~^ 0~^ 0~M 0C", dolphins: [5]) == [(0, 2)]
  expect Channel(flood_of("0~^ 0~^ 0M 0C"), []).labels
    == [Stretch { first: 1, length: 1, arrows: :along_column }]
}
