type ShortGap = Int where 0 <= it <= 1080

test "through frames of up to two beats, every beat is cued in good time and exactly in tempo" (
  frames: List<(ShortGap, i8)>,
) {
  var run = Run(10.0, 0.0, usual_pace), seconds = 0.0
  expect run.follow(10.0, 0.0).map(cue => cue.when) == [10.0, 10.54, 11.08]
  for (milliseconds, jitter) in frames {
    seconds += F64(milliseconds) / 1000.0

    // An audio clock moves in steps, and this one is out by up to 64 ms.
    now = 10.0 + seconds + F64(jitter) / 2000.0
    expect not run.is_broken(now, seconds / 0.54)
    for cue in run.follow(now, seconds / 0.54) {
      expect cue.when == 10.0 + F64(cue.beat) * 0.54 and cue.when > 10.0 + seconds - 1e-9
    }
  }
}

fn expect_cues_in_good_time(frames: [u16], pace: Pace = usual_pace) {
  var run = Run(10.0, 0.0, pace), now = 10.0, time = 0.0
  _ = run.follow(now, time)
  for milliseconds in frames {
    now += F64(milliseconds) / 1000.0
    time += min(F64(milliseconds) / 1000.0, longest_frame) / pace.seconds_per_beat()
    expect not run.is_broken(now, time)
    for cue in run.follow(now, time) {
      drawn_at = now + (F64(cue.beat) - time) * pace.seconds_per_beat()
      expect cue.when > now - 1e-9 and cue.when.is_near(drawn_at, 0.12 + 1e-9)
    }
  }
}

test "after a freeze of any length, the next beat waits for the picture" (frames: List<u16>) {
  expect_cues_in_good_time(frames)
}

test "that holds at any pace" (frames: List<u16>, beats: u8) {
  expect_cues_in_good_time(frames, pace: Pace(beats, true))
}

type Gap = Int where 0 <= it <= 500

test "a change of pace doesn't break the run, and each beat is cued once, in step with the picture" (
  frames: List<(Gap, u8)>,
) {
  var run = Run(10.0, 40.0, usual_pace), now = 10.0, time = 40.0
  var cued = run.follow(now, time).map(cue => Int(cue.beat))
  for (milliseconds, beats) in frames {
    pace = Pace(beats, true)
    now += F64(milliseconds) / 1000.0
    time += F64(milliseconds) / 1000.0 / pace.seconds_per_beat()
    run.change_pace(pace)
    expect not run.is_broken(now, time) and run.when(time).is_near(now, 1e-9)
    for cue in run.follow(now, time) {
      expect cue.when > now and cue.when.is_near(now + pace.seconds_to(F64(cue.beat) - time), 1e-9)
      cued.push(cue.beat)
    }
  }

  expect cued == List.filled_by(cued.size, i => 40 + i)
}

test "a freeze of just over two beats doesn't make a stroke late" {
  expect_cues_in_good_time([530, 1190])
  expect_cues_in_good_time([11, 15, 770, 1088, 15, 770, 1088, 1088, 1088, 1088])
}

test "nor does any freeze of about that length, wherever in a beat it begins" {
  for start in 0..540 by 3 {
    for freeze in 1000..1300 by 3 {
      expect_cues_in_good_time([u16(start), u16(freeze), u16(freeze)])
    }
  }
}

test "a jump either way begins a new run, from the beat that it lands in" {
  run = Run(10.0, 20.0, usual_pace)
  expect run.is_broken(10.02, 20.5) and run.is_broken(10.02, 19.5)
  expect Run(10.02, 19.5, usual_pace).next_beat == 19
}

// A film leads in from before the first beat.
expect Run(0.1, -0.5, usual_pace).next_beat == 0
