test "errors that are alike all count, and so do larger ones that aren't rare" {
  expect size_of([0.0]) == 0.0
  expect size_of([3.0, -3.0, 3.0]) == 3.0
  expect size_of(List.filled(63, 0.0) + [80.0]) == 10.0
}

test "wild errors are left out, even those that a wilder one hides" {
  expect size_of(List.filled(200, -2.0) + [1e3, -1e9, 1e38]) == 2.0
  expect size_of(List.filled(64, 0.0) + [80.0]) == 0.0
}
