test "with no links, every mark is at the left edge" { expect tightest([], 2) == [0, 0] }

test "a push passes along a chain, in whatever order the links come" {
  chain = [Link { from: 1, to: 2, distance: 4 }, Link { from: 0, to: 1, distance: 3 }]
  expect tightest(chain, 3) == [0, 3, 7]
}

test "a locked mark is pulled along" {
  expect tightest(locked(0, 1, 2) + [Link { from: 2, to: 1, distance: 9 }], 3) == [7, 9, 0]
}
