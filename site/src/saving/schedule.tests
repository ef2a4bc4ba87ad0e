import ../rules/design { first_design }
import ../rules/show { Show }

// The first poster has 122 beats, and its last stroke has rung after 118. The recorder started when
// the page's clock said 100, and the speakers were ready when the audio clock said 0.1.
fn schedule_for(is_limited: Bool) -> Schedule {
  Schedule(Show(first_design()).script, 0.1, if is_limited { 100.0 } else { none })
}

test "the first beat comes after the lead-in" {
  expect schedule_for(false).time_at(0.4) == 0.0 and schedule_for(true).time_at(0.5) == 0.0
  expect schedule_for(true).time_at(59.5).is_near(122.0, 1e-9)
}

fn stop(is_limited: Bool, time: F64, seconds_filmed: F64, stall: F64) -> Ending? {
  schedule_for(is_limited).ending_at(time, 100.0 + seconds_filmed, stall)
}

test stop {
  false, 121.0, 900.0, 1.0 => none
  false, 122.1, 900.0, 0.0 => :complete
  false, 122.1, 66.0, 1.1  => :held_up
  true, 121.0, 59.4, 0.0   => none
  true, 122.1, 59.4, 0.0   => :complete
  true, 118.1, 59.5, 0.0   => :complete
  true, 118.0, 59.5, 0.0   => :held_up
  true, 10.0, 6.0, 1.1     => :held_up
}

fn outcome(is_limited: Bool, ending: Ending, seconds_filmed: F64) -> Ending {
  schedule_for(is_limited).final_ending(ending, 100.0 + seconds_filmed)
}

test outcome {
  false, :complete, 900.0 => :complete
  true, :complete, 59.75  => :complete
  true, :complete, 59.85  => :held_up
  true, :canceled, 59.85  => :canceled
  true, :held_up, 6.0     => :held_up
}
