import ./choirs { made_up }
import ./helpers { section, span }
import ./model

test "the keyboard holds every shift and every singer, and ends on white keys" {
  expect compass([section((58, 66), [(50, 70)])]) == span((43, 81))
  expect compass([section((58, 66), [(40, 84)])]) == span((40, 84))
}

test "a bar covers both of its end notes" {
  expect place(span((60, 79)), span((65, 69))) == Place { left: 25.0, width: 25.0 }
}

test "the white keys meet, and fill the keyboard" {
  var edge = 0.0
  for pitch in 48..72 {
    if is_black(pitch) { continue }
    white = key_place(span((48, 71)), pitch)
    expect (white.left - edge).abs() < 0.000001
    edge = white.left + white.width
  }

  expect (edge - 100.0).abs() < 0.000001
}

test "each end of a bar has its own margin" {
  tenor = section((50, 54), [(48, 56)])
  expect (margin_below(tenor, 3), margin_above(tenor, 3)) == (Margin.spare(5), Margin.beyond(1))
  expect (margin_below(tenor, -2), margin_above(tenor, -2)) == (Margin.spare(0), Margin.spare(4))
  expect (margin_below(tenor, -7), margin_above(tenor, -7)) == (Margin.beyond(5), Margin.unreached)
}

// `outward` is −1 at the bottom of a bar, and +1 at its top.
fn plain_margin(reached: [Int], end: Int, outward: Int) -> Margin {
  if reached.has(end) {
    var spare = 0
    while reached.has(end + outward * (spare + 1)) { spare += 1 }
    return :spare(spare)
  }

  excess = reached.map(pitch => outward * (end - pitch)).min() else return :unreached
  if excess > 0 { :beyond(excess) } else { :unreached }
}

test "a made-up part's reach and margins are the plain model's" (seed: u32, shift: Shift) {
  plan = made_up(seed)
  pitches = List.filled_by(128, i => i)
  for part in plan.parts {
    reached = pitches.filter(pitch => model.is_sung(plan, part, pitch))
    drawn = plan.section(part).reach()
    expect pitches.filter(pitch => drawn.any(run => run.low <= pitch <= run.high)) == reached

    sung = model.pitches(part, shift)
    expect margin_below(plan.section(part), shift) == plain_margin(reached, sung[0], -1)
    expect margin_above(plan.section(part), shift) == plain_margin(reached, sung[sung.size - 1], 1)
  }
}
