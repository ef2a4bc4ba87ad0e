// The switch that keeps a show to a minute.
import test_tabs { BrowserTab, becomes_true, css, role, wait }
import ../reading { letters_shown, open_paused, running_order }
import ../saving/animated { loops_in }
import ./line_editor { misspellings }
import ./line_form { write_for_the_dog }

with test_tabs

const switch: Str = "Keep it to a minute"

fn open_limited() -> BrowserTab {
  tab = open_paused()
  tab.click(switch)
  tab
}

fn clock(tab: BrowserTab) -> Text { tab.texts(css(".clock"))[0] }

fn clock_at(tab: BrowserTab, line: Str) -> Text {
  tab.click(line)
  clock(tab)
}

fn saved_animation(tab: BrowserTab) -> Text {
  count = tab.downloads().size
  tab.click("Animated poster")
  expect becomes_true(20s, () => tab.downloads().size > count)
  tab.downloads()[count].body.utf8_lossy()
}

test "the first poster goes from 1:05 to 0:59, with the same lines" {
  set_time_limit(120s)
  tab = open_paused()
  lines: List<Text> = ["FETE BOWEL", "FEET BOWEL", "FETE ELBOW"]
  expect not tab.is_checked(switch) and misspellings(tab) == lines
  expect lines.map(it => clock_at(tab, it)) == ["0:15 / 1:05", "0:29 / 1:05", "0:50 / 1:05"]
  tab.click(switch)
  expect misspellings(tab) == lines
  expect lines.map(it => clock_at(tab, it)) == ["0:13 / 0:59", "0:26 / 0:59", "0:45 / 0:59"]
  expect loops_in(saved_animation(tab)) == ["0.483607s", "59s"]
}

test "the page really plays it in 59 seconds" {
  set_time_limit(120s)
  tab = open_limited()
  tab.set_frame_rate(4)
  tab.click("Play")
  wait(58.9s)
  expect tab.is_visible("Pause")
  wait(0.7s)
  expect tab.is_visible("Again") and clock(tab) == "0:59 / 0:59"
}

test "a show that already fits is left alone, and Undo doesn't cover the switch" {
  set_time_limit(120s)
  tab = open_paused()
  tab.click("Remove doubles cart 2")
  expect clock(tab) == "0:00 / 0:48"
  usual = saved_animation(tab)
  tab.click(switch)
  expect clock(tab) == "0:00 / 0:48" and saved_animation(tab) == usual
  tab.click("Undo")
  expect tab.is_visible("Remove doubles cart 2")
  expect clock(tab) == "0:00 / 0:59" and tab.is_checked(switch)
}

test "the pace follows a line of one's own" {
  tab = open_limited()
  write_for_the_dog(tab, "BEEF TOWEL")
  expect clock_at(tab, "BEEF TOWEL") == "0:30 / 0:59"
  tab.click(switch)
  expect clock(tab) == "0:47 / 1:30"
}

test "the pace follows new words" {
  tab = open_limited()
  tab.type("Announcement", "Happy birthday Susan")
  expect clock_at(tab, "HAPPY RABID THYSUSAN") == "0:16 / 0:59"
  lines = running_order(tab)
  tab.click(switch)
  expect clock(tab).ends_with("/ 1:57") and running_order(tab) == lines
  tab.type("Announcement", "Happy Diwali")
  expect clock(tab) == "0:00 / 0:57"
  tab.click(switch)
  expect clock(tab) == "0:00 / 0:57"
}

test "the pace follows the hill" {
  tab = open_limited()
  tab.click(each("Paramin", "Lady Young"))
  expect clock(tab) == "0:00 / 0:59"
}

test "turning it on in a pause stays at the same moment" {
  tab = open_paused()
  expect clock_at(tab, "FETE ELBOW") == "0:50 / 1:05"
  camera = tab.attribute(css(".world"), "transform")
  tab.click(switch)
  wait(1s)
  expect clock(tab) == "0:45 / 0:59" and tab.is_visible("Play")
  expect letters_shown(tab) == "FETEELBOW" and tab.attribute(css(".world"), "transform") == camera
}

test "turned on or off in play, the show goes on from where it was at the new pace" {
  tab = open_paused()
  tab.click("FETE BOWEL")
  tab.click("Play")
  wait(0.5s)
  tab.click(switch)
  wait(10.3s)
  expect clock(tab) == "0:24 / 0:59"
  tab.click(switch)
  wait(5.3s)
  expect clock(tab) == "0:32 / 1:05" and tab.is_visible("Pause")
}

test "a show that's over a minute at twice the speed can't be saved in motion, and the page says why" {
  tab = open_limited()
  tab.type("Announcement", "Happy birthday Robert")
  expect clock(tab) == "0:00 / 1:00" and tab.has_text(role(:alert), "over a minute, at 1:00")
  expect tab.is_disabled("Animated poster") and tab.is_disabled("Video with sound")
  expect tab.is_enabled("Finished still") and tab.is_enabled("This moment")
  expect tab.is_enabled("Copy a link")

  // It can once the switch is off, or once it's just short enough.
  if each(true, false) {
    tab.click(switch)
    expect clock(tab) == "0:00 / 2:00"
  } else {
    tab.type("Announcement", "Congratulations Samantha")
    expect clock(tab) == "0:00 / 0:59"
  }

  expect tab.is_enabled("Animated poster") and tab.is_enabled("Video with sound")
  expect not tab.has_text(css("body"), "over a minute")
}

test "the switch can't be turned on under an animated poster that's being made" {
  set_time_limit(120s)
  tab = open_paused()
  tab.click("Animated poster")
  expect tab.is_disabled(switch) and tab.downloads().is_empty()
  expect becomes_true(20s, () => tab.downloads().size == 1)
  expect tab.is_enabled(switch)
}

test "the stills are the same either way" {
  set_time_limit(120s)
  tab = open_paused()
  tab.click("FETE ELBOW")
  for _ in 0..2 {
    tab.click("This moment")
    tab.click("Finished still")
    tab.click(switch)
  }

  expect becomes_true(20s, () => tab.downloads().size == 4)
  files = tab.downloads()
  expect files[0].body == files[2].body and files[1].body == files[3].body
}
