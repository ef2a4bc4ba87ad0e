// Times in a show, as the page writes them.
import ../rules/pace { Pace }

// This rounds down, as in 1:05.
pub fn clock(beats: F64, pace: Pace) -> Text {
  minutes_and_seconds(pace.seconds_to(beats).floor().to_int_clamped())
}

// This rounds up to a tenth of a second, as in 1:05.9.
pub fn exact_clock(beats: Int, pace: Pace) -> Text {
  tenths = pace.tenths_for(beats)
  "{minutes_and_seconds(tenths / 10)}.{tenths % 10}"
}

fn minutes_and_seconds(seconds: Int) -> Text { "{seconds / 60}:{(seconds % 60).zero_pad(2)}" }

expect clock(122.0, Pace(122, false)) == "1:05"
expect exact_clock(122, Pace(122, false)) == "1:05.9"
