fn seconds_of(beats: Int, is_limited: Bool) -> F64 {
  Pace(beats, is_limited).seconds_to(F64(beats))
}

test "a show of any length lasts as long as a plain model says" {
  for beats in 1..=2000 {
    usual = F64(beats) * 0.54
    expect seconds_of(beats, false).is_near(usual, 1e-9) and may_be_saved(beats, false)

    limited = usual / (usual / 59.0).clamp(1.0, 2.0)
    expect seconds_of(beats, true).is_near(limited, 1e-9)
    expect (Pace(beats, true).seconds_per_beat() * F64(beats)).is_near(limited, 1e-9)
    expect may_be_saved(beats, true) == (limited <= 60.0)
  }
}

test "a show that's made to fit lasts exactly 59 seconds, so its clock can't say 0:58" {
  for beats in 110..=218 { expect seconds_of(beats, true) == 59.0 }
}

expect usual_pace.seconds_per_beat() == 0.54

test "an animated poster holds its finish for as long as the minute allows, unless it's hurried" {
  expect [90, 104, 106, 108, 110, 122, 222].map(beats => loop_beats(beats, true))
    == [96, 110, 111, 111, 110, 122, 222]
}
