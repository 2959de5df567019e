import ./model { Pieces }

test "comparisons, worked by hand" {
  expect compare("ca", "car") == Comparison { position: :before, matched: 2 }
  expect compare("cap", "car") == Comparison { position: :before, matched: 2 }
  expect compare("card", "car") == Comparison { position: :among, matched: 3 }
  expect compare("cub", "car") == Comparison { position: :after, matched: 1 }
  expect compare("", "") == Comparison { position: :among, matched: 0 }
}

test "it agrees with the order of bytes" (entry_shape: Pieces, prefix_shape: Pieces) {
  entry = model.spelled(entry_shape)
  prefix = model.spelled(prefix_shape)
  position = compare(entry, prefix).position
  expect (position is :before) == (entry < prefix)
  expect (position is :among) == entry.starts_with(prefix)
}
