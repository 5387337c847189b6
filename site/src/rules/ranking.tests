import ./helpers { section }

test "the original key comes first if it has a whole tone to spare" {
  // There's more room at +4, but no need for it.
  choir = [section((50, 60), [(48, 70)])]
  expect comfortable_shifts(choir) == [0, 1, 2, 3, 4, 5, 6, 7, 8, -1, 9, -2, 10]
}

test "a roomier key beats a nearer one, going by the tightest part" {
  choir = [section((50, 67), [(40, 65)]), section((47, 62), [(41, 70)])]
  expect comfortable_shifts(choir) == [-4, -3, -5, -2, -6]
  expect best_for_singers(choir) == -4
}

test "in a tie, the lower key comes first" {
  expect comfortable_shifts([section((50, 60), [(48, 62)])]) == [0, -1, 1, -2, 2]
}

test "the search goes an octave each way" {
  expect comfortable_shifts([section((50, 60), [(62, 80)])]) == [12]
  expect comfortable_shifts([section((50, 60), [(30, 48)])]) == [-12]
  expect comfortable_shifts([section((50, 60), [(30, 47)])]).is_empty()
}

test "with no comfortable key, the nearest miss is suggested" {
  // One part needs to go down at least 3, and the other can go down only 1.
  choir = [section((50, 68), [(40, 65)]), section((42, 60), [(41, 70)])]
  expect comfortable_shifts(choir).is_empty()
  expect best_for_singers(choir) == -1
}
