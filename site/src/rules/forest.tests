const under_branch = Tile { ground: 1, branch: 4 }

test "the way under a branch is clear only between the ground and the branch" {
  expect [1, 2, 3, 4, 5].filter(surface => under_branch.is_clear(surface)) == [2, 3]
}

test "a log leaves the ground with the water, and stops below the branch" {
  expect [1, 2, 3, 4, 5].map(surface => under_branch.log_height(surface)) == [1, 2, 3, 3, 3]
}

expect not Tile { ground: 0, has_tree: true }.is_clear(2)
