import ./helpers { section, span }

test "the keyboard holds every shift and every singer, and ends on white keys" {
  expect compass([section((58, 66), [(50, 70)])]) == span((43, 81))
  expect compass([section((58, 66), [(40, 84)])]) == span((40, 84))
}

test "a bar covers both of its end notes" {
  expect place(span((60, 79)), span((65, 69))) == Place { left: 25.0, width: 25.0 }
}

test "the white keys meet, and fill the keyboard" {
  var edge = 0.0
  for pitch in 48..72 {
    if is_black(pitch) { continue }
    white = key_place(span((48, 71)), pitch)
    expect (white.left - edge).abs() < 0.000001
    edge = white.left + white.width
  }

  expect (edge - 100.0).abs() < 0.000001
}

test "each end of a bar has its own margin" {
  tenor = section((50, 54), [(48, 56)])
  expect (margin_below(tenor, 3), margin_above(tenor, 3)) == (Margin.spare(5), Margin.beyond(1))
  expect (margin_below(tenor, -2), margin_above(tenor, -2)) == (Margin.spare(0), Margin.spare(4))
  expect (margin_below(tenor, -7), margin_above(tenor, -7)) == (Margin.beyond(5), Margin.unreached)
}
