test "errors that are alike all count, and so do larger ones that aren't rare" {
  expect size_of([0.0]) == 0.0
  expect size_of([3.0, -3.0, 3.0]) == 3.0
  expect size_of(List.filled(63, 0.0) + [80.0]) == 10.0
}

test "wild errors are left out, even those that a wilder one hides" {
  expect size_of(List.filled(200, -2.0) + [1e3, -1e9, 1e38]) == 2.0
  expect size_of(List.filled(64, 0.0) + [80.0]) == 0.0
}

test "the widest errors have to be reached in enough rows, by one way or by several" {
  ways: List<(F64, Size)> = [(0.1, 9900), (2.0, 50), (500.0, 10), (3.0, 40)]
  expect [10, 11, 50, 51, 100, 101, 10_000].map(enough => widest_in(ways, enough))
    == [500.0, 3.0, 3.0, 2.0, 2.0, 0.1, 0.1]
}

test "only sizes that are alike are pooled" {
  sizes = [0.0, 0.5, 7.0, 17.0, 60.0]
  expect sizes.map(own => pooled(sizes, own)) == [0.0, 0.5, 13.0, 13.0, 60.0]
}
