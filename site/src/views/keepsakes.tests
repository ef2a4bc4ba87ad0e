import test_tabs { becomes_true, css, wait }
import ../reading { clock, open_paused, running_order, scrub_to }

with test_tabs

test "the finished still is the same wherever the show has got to, unlike this moment" {
  set_time_limit(120s)
  tab = open_paused()
  tab.click("Finished still")
  scrub_to(tab, 30.0)
  tab.click("Finished still")
  tab.click("This moment")
  expect becomes_true(20s, () => tab.downloads().size == 3)
  files = tab.downloads()
  expect files.map(it => it.name) == ["fete-below.png", "fete-below.png", "fete-bowel.png"]
  expect files[0].body == files[1].body and files[0].body != files[2].body
  expect files[0].body.be32(16) == 3200 and files[0].body.be32(20) == 2000
}

test "a still can be saved of a line that has just been set" {
  set_time_limit(120s)
  tab = open_paused()
  tab.click("Set the line for sleeping dog 1")
  tab.click("BEEF TOWEL")
  tab.click("This moment")
  expect becomes_true(20s, () => tab.downloads().size == 1)
  expect tab.downloads()[0].name == "beef-towel.png"
}

test "an animated poster is named and titled for its announcement" {
  set_time_limit(120s)
  tab = open_paused()
  tab.type("Announcement", "R&B / 9")
  tab.click("Animated poster")
  expect becomes_true(20s, () => tab.downloads().size == 1)
  expect tab.downloads()[0].name == "rb-9.svg"
  expect tab.downloads()[0].body.contains("<title>R&amp;B / 9</title>")
}

test "a poster whose racks are only put back has its row, and its files have a plain name" {
  set_time_limit(120s)
  tab = open_paused()
  tab.type("Announcement", "?!")
  expect running_order(tab) == ["?!", "!?", "?!", "?!", "?!"] and clock(tab) == "0:00 / 0:50"
  expect tab.texts(css(".cause")) == ["Gravity", "Sleeping dog", "Doubles cart"]
  tab.click("Finished still")
  tab.click("Animated poster")
  expect becomes_true(20s, () => tab.downloads().size == 2)
  expect tab.downloads().map(it => it.name).sorted() == ["poster.png", "poster.svg"]
}

test "filming pauses the show, and can be stopped and begun again without saving anything" {
  set_time_limit(120s)
  tab = open_paused()
  tab.click("Play")
  tab.click("Video with sound")
  expect tab.is_visible("Filming the band")
  tab.click("Stop filming")
  wait(1s)
  expect tab.is_visible("Play") and not tab.is_visible("Filming the band")
  tab.click("Video with sound")
  expect tab.is_visible("Filming the band")
  tab.press("escape")
  wait(1s)
  expect not tab.is_visible("Filming the band") and tab.downloads().is_empty()
}

test "nothing can be saved while the poster is short of some letters that were typed" {
  tab = open_paused()
  tab.type("Announcement", "Café")
  expect tab.is_disabled("Finished still") and tab.is_disabled("Copy a link")
  tab.type("Announcement", "Cafe")
  expect tab.is_enabled("Finished still")
}
