import test_tabs { css, open_tab, wait }
import ./reading { letters_shown, open_paused, running_order, scrub_to }

with test_tabs

test "the show plays by itself, and stops when it's paused" {
  tab = open_tab("/")
  tab.set_frame_rate(4)
  expect letters_shown(tab) == "FETEBELOW"
  wait(16.5s)
  expect letters_shown(tab) == "FETEBOWEL"
  tab.click("Pause")
  wait(20s)
  expect letters_shown(tab) == "FETEBOWEL" and tab.has_text(css(".clock"), "0:16 /")
}

test "scrubbing goes both ways" {
  tab = open_paused()
  scrub_to(tab, 28.0)
  expect letters_shown(tab) == "FETEBOWEL"
  scrub_to(tab, 22.0)
  expect letters_shown(tab) == "FETEBOELW"
  expect tab.name_of(css(".slate")) == "A steelband on a hill, spelling FETE BOELW"
}

test "the running order goes to each thing that the poster says" {
  tab = open_paused()
  expect running_order(tab)[..3] == ["FETE BELOW", "FETE BOWEL", "FEET BOWEL"]
  for i, text in running_order(tab) {
    button = css(".running-order li:nth-child({i + 1}) button")
    tab.click(button)
    expect letters_shown(tab) == text.replace(" ", "")
    expect tab.attribute(button, "aria-current") == "step"
  }
}

test "the show ends correctly spelled, and can be played again" {
  tab = open_paused()
  tab.click(css(".running-order li:last-child button"))
  tab.click("Play")
  wait(5s)
  expect letters_shown(tab) == "FETEBELOW"
  tab.click("Again")
  expect tab.has_text(css(".clock"), "0:00 /") and tab.is_visible("Pause")
}

test "turning the sound on starts the show, and turning it off doesn't stop it" {
  tab = open_paused()
  tab.click("Hear the band")
  wait(2s)
  tab.click("FETE BOWEL")
  wait(1s)
  tab.click("Mute")
  expect tab.is_visible("Pause") and tab.is_visible("Hear the band")
}
