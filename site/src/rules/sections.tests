import ./helpers { section, span }

test "a part may touch either end of the range, but not pass it" {
  tenor = section((50, 60), [(48, 65)])
  expect all_shifts().filter(shift => tenor.fits(shift)) == [-2, -1, 0, 1, 2, 3, 4, 5]
}

test "the room is that of the tighter end, and goes negative outside the range" {
  tenor = section((50, 60), [(48, 65)])
  shifts: List<Shift> = [-4, -2, 0, 1, 3, 5, 6]
  expect shifts.map(shift => tenor.room(shift)) == [-2, 0, 2, 3, 2, 0, -1]
}

test "two singers can share a part, unless everyone has to reach every note" {
  voices = [(45, 57), (55, 67)]
  expect section((50, 60), voices).room(0) == 5
  expect section((54, 59), voices, coverage: :everyone).missed(0) == [54, 58, 59]
}

test "a gap between two singers is out of reach" {
  expect section((50, 60), [(45, 54), (56, 67)]).missed(0) == [55]
  expect section((50, 60), [(45, 54), (55, 67)]).fits(0)
  expect section((50, 53), [(45, 54), (56, 67)]).room(0) == 1
}

test "a part with no singers fits nowhere" {
  expect not section((50, 60), [], coverage: each(Coverage.someone, Coverage.everyone))
    .fits(each(-12..=12))
}

test "one part that doesn't fit is enough to spoil a key" {
  choir = [section((60, 72), [(58, 76)]), section((48, 60), [(45, 61)])]
  expect all_shifts().filter(shift => is_comfortable(choir, shift)) == [-2, -1, 0, 1]
}

expect runs([]).is_empty()
expect runs([-1, 0, 1, 3, 7, 8]) == [span((-1, 1)), span((3, 3)), span((7, 8))]
