// The switch that keeps a show to a minute.
import test_tabs { BrowserTab, becomes_true, css, role, wait }
import ../reading {
  clock, letters_shown, misspellings, open_copied_link, open_link, open_paused, running_order,
  settled_address, write_for_the_dog, write_line,
}
import ../rules/link { link_to }
import ../rules/samples { awkward_hills, backward_six_times }
import ../rules/show { Show }
import ../saving/projector { loops_in }

with test_tabs

const switch: Str = "Keep it to a minute"

fn open_limited() -> BrowserTab {
  tab = open_paused()
  tab.click(switch)
  tab
}

fn clock_at(tab: BrowserTab, line: Str) -> Text {
  tab.click(line)
  clock(tab)
}

fn saved_animation(tab: BrowserTab) -> Text {
  count = tab.downloads().size
  tab.click("Animated poster")
  expect becomes_true(20s, () => tab.downloads().size > count)
  tab.downloads()[count].body.utf8_lossy()
}

test "the first poster goes from 1:05 to 0:59, with the same lines" {
  set_time_limit(120s)
  tab = open_paused()
  lines: List<Text> = ["FETE BOWEL", "FEET BOWEL", "FETE ELBOW"]
  expect not tab.is_checked(switch) and misspellings(tab) == lines
  expect lines.map(it => clock_at(tab, it)) == ["0:15 / 1:05", "0:29 / 1:05", "0:50 / 1:05"]
  tab.click(switch)
  expect misspellings(tab) == lines
  expect lines.map(it => clock_at(tab, it)) == ["0:13 / 0:59", "0:26 / 0:59", "0:45 / 0:59"]
  expect loops_in(saved_animation(tab)) == ["0.483607s", "59s"]
}

test "the page really plays it in 59 seconds" {
  set_time_limit(120s)
  tab = open_limited()
  tab.set_frame_rate(4)
  tab.click("Play")
  wait(58.9s)
  expect tab.is_visible("Pause")
  wait(0.7s)
  expect tab.is_visible("Again") and clock(tab) == "0:59 / 0:59"
}

test "a show that already fits is left alone, and Undo doesn't cover the switch" {
  set_time_limit(120s)
  tab = open_paused()
  tab.click("Remove doubles cart 2")
  expect clock(tab) == "0:00 / 0:48"
  usual = saved_animation(tab)
  tab.click(switch)
  expect clock(tab) == "0:00 / 0:48" and saved_animation(tab) == usual
  tab.click("Undo")
  expect tab.is_visible("Remove doubles cart 2")
  expect clock(tab) == "0:00 / 0:59" and tab.is_checked(switch)
}

test "the pace follows a line of one's own" {
  tab = open_limited()
  write_for_the_dog(tab, "BEEF TOWEL")
  expect clock_at(tab, "BEEF TOWEL") == "0:30 / 0:59"
  tab.click(switch)
  expect clock(tab) == "0:47 / 1:30"
}

test "the pace follows new words" {
  set_time_limit(120s)
  tab = open_limited()
  tab.type("Announcement", "Happy birthday Susan")
  expect clock_at(tab, "HAPPY RABID THYSUSAN") == "0:16 / 0:59"
  lines = running_order(tab)
  tab.click(switch)
  expect clock(tab).ends_with("/ 1:57") and running_order(tab) == lines
  tab.type("Announcement", "Happy Diwali")
  expect clock(tab) == "0:00 / 0:57"
  tab.click(switch)
  expect clock(tab) == "0:00 / 0:57"
}

test "the pace follows the hill" {
  tab = open_limited()
  tab.click(each("Paramin", "Lady Young"))
  expect clock(tab) == "0:00 / 0:59"
}

test "turning it on in a pause stays at the same moment" {
  tab = open_paused()
  expect clock_at(tab, "FETE ELBOW") == "0:50 / 1:05"
  camera = tab.attribute(css(".world"), "transform")
  tab.click(switch)
  wait(1s)
  expect clock(tab) == "0:45 / 0:59" and tab.is_visible("Play")
  expect letters_shown(tab) == "FETEELBOW" and tab.attribute(css(".world"), "transform") == camera
}

test "turned on or off in play, the show goes on from where it was at the new pace" {
  tab = open_paused()
  tab.click("FETE BOWEL")
  tab.click("Play")
  wait(0.5s)
  tab.click(switch)
  wait(10.3s)
  expect clock(tab) == "0:24 / 0:59"
  tab.click(switch)
  wait(5.3s)
  expect clock(tab) == "0:32 / 1:05" and tab.is_visible("Pause")
}

test "a show that's over a minute at twice the speed can't be saved in motion, and the page says why" {
  set_time_limit(120s)
  tab = open_limited()
  tab.type("Announcement", "Happy birthday Robert")
  expect clock(tab) == "0:00 / 1:00" and tab.has_text(role(:alert), "over a minute, at 1:00.5.")
  expect tab.is_disabled("Animated poster") and tab.is_disabled("Video with sound")
  expect tab.is_enabled("Finished still") and tab.is_enabled("This moment")
  expect tab.is_enabled("Copy a link")

  // It can once the switch is off, or once it's just short enough.
  if each(true, false) {
    tab.click(switch)
    expect clock(tab) == "0:00 / 2:00"
  } else {
    tab.type("Announcement", "Congratulations Samantha")
    expect clock(tab) == "0:00 / 0:59"
  }

  expect tab.is_enabled("Animated poster") and tab.is_enabled("Video with sound")
  expect not tab.has_text(css("body"), "over a minute")
}

test "a refusal's time is always over a minute, and is the show's length to the next tenth" {
  set_time_limit(120s)
  design = backward_six_times("ABCDEFGHIJKL".first_bytes(each(4..=12)), awkward_hills()[0])
  tab = open_link(link_to(design).with_limit(true))
  (_, time) = tab.texts(role(:alert)).join("").cut_text("over a minute, at ")
  (minutes, seconds) = (time else panic("it's too long")).cut_text(". ").0.cut(':')
  said = 60.0 * (minutes.to_float() else panic("they're a number"))
    + (seconds?.to_float() else panic("so are they"))
  length = 0.27 * F64(Show(design).script.beats())
  expect said > 60.0 and length - 1e-9 <= said < length + 0.1 - 1e-9
}

test "the longest show of all is played only twice as fast" {
  set_time_limit(120s)
  design = backward_six_times("ABCDEFGHIJKLMNOPQRSTUVWX", awkward_hills()[2])
  tab = open_link(link_to(design))
  expect clock(tab) == "0:00 / 14:13"
  tab.click(switch)
  expect clock(tab) == "0:00 / 7:06" and tab.is_disabled("Video with sound")
  expect tab.has_text(role(:alert), "over a minute, at 7:06.6.")
}

test "the switch can't be turned on under an animated poster that's being made" {
  set_time_limit(120s)
  tab = open_paused()
  tab.click("Animated poster")
  expect tab.is_disabled(switch) and tab.downloads().is_empty()
  expect becomes_true(20s, () => tab.downloads().size == 1)
  expect tab.is_enabled(switch)
}

test "the stills are the same either way" {
  set_time_limit(120s)
  tab = open_paused()
  tab.click("FETE ELBOW")
  for _ in 0..2 {
    tab.click("This moment")
    tab.click("Finished still")
    tab.click(switch)
  }

  expect becomes_true(20s, () => tab.downloads().size == 4)
  files = tab.downloads()
  expect files[0].body == files[2].body and files[1].body == files[3].body
}

// The first poster as it opens, with other words, or with a line of one's own.
fn open_some_poster() -> BrowserTab {
  tab = open_paused()
  match each(0, 1, 2) {
    1 => tab.type("Announcement", "R&B? Fete below")
    2 => write_for_the_dog(tab, "BEEF TOWEL")
    else => ()
  }

  tab
}

test "a reload and a copied link have the switch on, and turning it off leaves no trace" {
  set_time_limit(120s)
  tab = open_some_poster()
  (untouched, lines) = (settled_address(tab), running_order(tab))
  tab.click(switch)
  wait(1s)
  tab.reload()
  for it in [tab, open_copied_link(tab)] {
    expect it.is_checked(switch) and clock(it).ends_with("/ 0:59") and running_order(it) == lines
    it.click(switch)
    expect settled_address(it) == untouched
  }
}

test "the address has the words, the road, the lines, the switch and the hill, in that order" {
  tab = open_limited()
  write_for_the_dog(tab, "beef towel")
  write_line(tab, "gravity", "below fete")
  expect settled_address(tab)
    == [
      "/?say=FETE%20BELOW&print=SATURDAY%208%20PM.%20FOLLOW%20THE%20BAND%21&road=dog.4-cart.7",
      "&lines=gravity_BELOW%20FETE~4_BEEF%20TOWEL_TOWEL_5&minute=1",
      "&hill=200-206-213-219-225-241-258-274-290-314-338-361-385-395-405-415-425-439-453-466-480",
      "-496-513-529-545-553-560-568-575-566-558-549-540&end=1",
    ].join("")
  copied = open_copied_link(tab)
  expect misspellings(copied) == ["BELOW FETE", "BEEF TOWEL", "FETE ELBOW"]
  expect clock(copied) == "0:00 / 0:59"
}

test "a link that's copied straight after the switch is turned has it that way" {
  tab = open_limited()
  tab.click("Copy a link")
  expect (tab.copied() else "").ends_with("/?minute=1&end=1")
  tab.click(switch)
  tab.click("Copy a link")
  expect (tab.copied() else "").ends_with("/")
}

test "changes that are made with the switch on give the same address once it's off" {
  (touched, untouched) = (open_limited(), open_paused())
  for tab in [touched, untouched] {
    tab.click("Paramin")
    write_for_the_dog(tab, "BEEF TOWEL")
  }

  expect settled_address(touched).contains("&minute=1&hill=")
  touched.click(switch)
  expect settled_address(touched) == settled_address(untouched)
}

// These are written out, since they have to open whatever link_to comes to write.
test "a link from before there was a switch opens with it off, and comes back as it was written" {
  hill = List.filled(33, "300").join("-")
  old_link: Text = each(
    "/?say=FETE%20BELOW&print=&road=dog.4&hill={hill}",
    "/?say=FETE%20BELOW&print=&road=dog.4&lines=4_BEEF%20TOWEL_TOWEL_5&hill={hill}&end=1",
    "/?say=fete+below&hill={hill}&from=news",
  )
  tab = open_paused(address: old_link)
  expect not tab.is_checked(switch) and not tab.has_text(css(".toasts"), "lost a wheel")
  tab.click(switch)
  expect settled_address(tab) != old_link
  tab.click(switch)
  expect settled_address(tab) == old_link
}

test "a link with the switch on that's cut short or altered opens the first poster, and says so" {
  set_time_limit(120s)
  sender = open_limited()
  sender.type("Announcement", "Fried fish")
  address = settled_address(sender)
  damaged = each(
    "{address.cut_text("&minute").0}",
    "{address.cut_text("&hill").0}",
    "{address.cut_text("0&end").0}",
    "{address.cut_text("&end").0}",
    address.first_bytes(address.size - 1),
    address.replace("minute=1", "minute=2"),
    "/?minute=1",
  )
  tab = open_paused(address: damaged)
  expect letters_shown(tab) == "FETEBELOW" and tab.has_text(css(".toasts"), "lost a wheel")
  expect not tab.is_checked(switch) and not settled_address(tab).contains("minute")
}
