import test_tabs { becomes_true, css, open_blank_tab, open_tab, wait }
import ./reading {
  letters_shown, misspellings, open_copied_link, open_paused, running_order, scrub_to,
}

with test_tabs

test "README.md's example goes from an announcement to a saved file" {
  set_time_limit(120s)
  tab = open_paused()
  tab.type("Announcement", "Garden party")
  tab.type("Small print", "Sunday 3 pm")
  for button in ["Paramin", "Pothole", "Hear the band"] { tab.click(button) }
  expect becomes_true(5s, () => tab.is_visible("Pause"))
  expect misspellings(tab) == ["DANGER PARTY", "ANGRY DEPART", "GNAT RDEPARY", "RAGE DNPARTY"]
  tab.click("Finished still")
  expect becomes_true(20s, () => tab.downloads().size == 1)
  expect tab.downloads()[0].name == "garden-party.png"
}

test "the show plays by itself, and stops when it's paused" {
  tab = open_tab("/")
  tab.set_frame_rate(4)
  expect letters_shown(tab) == "FETEBELOW"
  wait(16.5s)
  expect letters_shown(tab) == "FETEBOWEL"
  tab.click("Pause")
  wait(20s)
  expect letters_shown(tab) == "FETEBOWEL" and tab.has_text(css(".clock"), "0:16 /")
}

test "scrubbing goes both ways" {
  tab = open_paused()
  scrub_to(tab, 28.0)
  expect letters_shown(tab) == "FETEBOWEL"
  scrub_to(tab, 22.0)
  expect letters_shown(tab) == "FETEBOELW"
  expect tab.name_of(css(".slate")) == "A steelband on a hill, spelling FETE BOELW"
}

test "the running order goes to each thing that the poster says" {
  tab = open_paused()
  expect running_order(tab)[..3] == ["FETE BELOW", "FETE BOWEL", "FEET BOWEL"]
  expect tab.texts(css("mark")) == ["BOWEL", "FEET", "ELBOW"]
  for i, text in running_order(tab) {
    button = css(".running-order li:nth-child({i + 1}) .reading")
    tab.click(button)
    expect letters_shown(tab) == text.replace(" ", "")
    expect tab.attribute(button, "aria-current") == "step"
  }
}

test "the show ends correctly spelled, and can be played again" {
  tab = open_paused()
  tab.click(css(".running-order li:last-child .reading"))
  tab.click("Play")
  wait(5s)
  expect letters_shown(tab) == "FETEBELOW"
  tab.click("Again")
  expect tab.has_text(css(".clock"), "0:00 /") and tab.is_visible("Pause")
}

test "turning the sound on starts the show, and turning it off doesn't stop it" {
  tab = open_paused()
  tab.click("Hear the band")
  wait(2s)
  tab.click("FETE BOWEL")
  wait(1s)
  tab.click("Mute")
  expect tab.is_visible("Pause") and tab.is_visible("Hear the band")
}

test "a poster outlasts a reload" {
  tab = open_paused()
  tab.type("Announcement", "R&B? 9/10")
  tab.type("Small print", "")
  tab.click("Paramin")
  tab.click("Remove sleeping dog 1")
  wait(1s)
  before = running_order(tab)
  tab.reload()
  expect tab.value("Announcement") == "R&B? 9/10" and tab.value("Small print") == ""
  expect tab.attribute("Paramin", "aria-pressed") == "true"
  expect tab.value("Move doubles cart 1") == "7" and running_order(tab) == before
}

test "a link that's copied straight after typing has the new words" {
  tab = open_paused()
  tab.type("Announcement", "Fried fish")
  expect letters_shown(open_copied_link(tab)) == "FRIEDFISH"
}

test "a damaged link says so, and opens the first poster" {
  tab = open_paused(address: "/?say=HELLO&hill=1-2")
  expect letters_shown(tab) == "FETEBELOW" and tab.has_text(css(".toasts"), "lost a wheel")
}

test "the page fits a phone" {
  tab = open_paused()
  tab.resize(360, 740)
  tab.paste("Announcement", " WOWMWOWMWOWMW")
  tab.click("Shape it with sliders")
  expect not tab.overflows_horizontally(css("html"))
}

test "the show waits for someone who prefers less motion" {
  tab = open_blank_tab()
  tab.set_reduced_motion(true)
  tab.visit("/")
  expect tab.is_visible("Play")
}
