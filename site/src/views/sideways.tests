// The page on a phone that's held sideways.
import test_tabs { BrowserTab, css, open_blank_tab, wait }

with test_tabs

const slate = css(".slate")

fn open_to_draw(width: Int, height: Int) -> BrowserTab {
  tab = open_blank_tab()
  tab.add_touch_screen()
  tab.resize(width, height)
  tab.visit("/")
  tab.set_frame_rate(10)
  tab.tap("Draw your own")
  wait(1s)
  tab
}

fn expect_slate_and_play_in_sight(tab: BrowserTab, width: Int, height: Int) {
  for box in [tab.bounding_box(css(".frame")), tab.bounding_box(css(".play"))] {
    expect box.x >= 0.0 and box.x + box.width <= F64(width)
    expect box.y >= 0.0 and box.y + box.height <= F64(height)
  }
}

test "a hill is drawn, a sign is dragged and Play is pressed, with no scrolling" {
  set_time_limit(120s)
  (width, height) = each((844, 390), (667, 375))
  tab = open_to_draw(width, height)
  expect_slate_and_play_in_sight(tab, width, height)
  place = tab.bounding_box(slate)
  tab.finger_down(slate, 100.0, 800.0)
  tab.finger_move(slate, 1500.0, 240.0)
  tab.finger_up()
  wait(1s)
  tab.hover(css(".sign[data-kind=dog] > g"))
  tab.pointer_down()
  tab.point_at(slate, 400.0, 500.0)
  tab.pointer_up()
  expect_slate_and_play_in_sight(tab, width, height)
  tab.tap("Play")
  wait(2s)
  expect tab.bounding_box(slate) == place and tab.is_visible("Pause")
  expect tab.attribute("Laventille", "aria-pressed") == "false"
  expect tab.value("Move sleeping dog 1") == "1" and tab.value("Scrub through the show") != "0"
}

// The lower heights are what a browser's own bars leave.
test "on any phone that's held sideways, the whole slate and Play are on the screen together" {
  set_time_limit(120s)
  (width, height) = (each(568, 740, 896, 956), each(280, 360, 440))
  tab = open_to_draw(width, height)
  expect_slate_and_play_in_sight(tab, width, height)
  expect tab.bounding_box(slate).height > 0.6 * F64(height)
  expect not tab.overflows_horizontally(css("html"))
}

test "upright phones and desktops keep their layout" {
  set_time_limit(120s)
  (width, height, slate_width) =
    each((390, 844, 366), (800, 600, 776), (1280, 360, 480), (1440, 900, 1044))
  expect open_to_draw(width, height).bounding_box(css(".frame")).width.round() == F64(slate_width)
}
