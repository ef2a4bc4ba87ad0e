import random
import test_tabs { BrowserTab, css, wait }
import ../reading { open_paused, running_order, settled_address }
import ../rules/hill { is_turned_round, sketch_of }

with test_tabs

const slate = css(".slate")

fn chalk(tab: BrowserTab, points: [(F64, F64)]) {
  for i, (x, y) in points {
    tab.point_at(slate, x, y)
    if i == 0 { tab.pointer_down() }
  }
}

// Where a hazard's sign is planted on the slate.
fn foot_of(tab: BrowserTab, kind: Str) -> Text {
  post = tab.attribute(css(".sign[data-kind={kind}] > path"), "d") else ""
  post.cut_text(" L").0
}

test "a hill can be drawn straight onto the slate, and undone" {
  tab = open_paused()
  chalk(tab, [(100.0, 800.0), (1000.0, 440.0), (1500.0, 640.0)])
  tab.pointer_up()

  // The dog is 52% of the way to the summit.
  expect foot_of(tab, "dog") == "M 520 632"
  expect tab.attribute("Laventille", "aria-pressed") == "false"
  tab.click("Undo")
  expect tab.attribute("Laventille", "aria-pressed") == "true" and tab.is_disabled("Undo")
}

test "a hill of one's own can be made with just the keyboard" {
  tab = open_paused()
  tab.press_in("Shape it with sliders", "enter")
  tab.press_in("Height 5 of 9", "up")
  expect tab.attribute("Laventille", "aria-pressed") == "false" and tab.count(css(".sign")) == 2
  tab.press_in("Undo", "enter")
  expect tab.attribute("Laventille", "aria-pressed") == "true"
}

test "the sliders make the same hill as a line that's drawn through their heights" {
  set_time_limit(120s)
  var rng = random.new(each(0..4))
  heights = List.filled_by(9, _ => 180 + 20 * rng.below(32))
  tab = open_paused()
  tab.click("Shape it with sliders")
  for i, height in heights { tab.type("Height {i + 1} of 9", "{height}") }
  wait(1s)
  stroke = List.filled_by(9, i => at(200.0 * F64(i), 1000.0 - F64(heights[i])))
  drawn = sketch_of(stroke) else panic("it spans the slate")
  expect tab.address().cut_text("hill=").1 == drawn.map(height => "{height}").join("-")
  expect tab.has_text(css("details"), "other side") == is_turned_round(drawn)
}

test "a click, a short stroke and an interrupted one all leave the hill alone" {
  tab = open_paused()
  tab.click(slate)
  expect tab.count(css(".sign")) == 0
  chalk(tab, [(100.0, 900.0), (200.0, 880.0)])
  tab.pointer_up()
  expect tab.has_text(css(".toasts"), "only a bump") and tab.count(css(".sign")) == 2

  chalk(tab, [(100.0, 900.0), (1200.0, 300.0)])
  tab.press("escape")
  tab.pointer_up()
  tab.finger_down(slate, 100.0, 900.0)
  tab.finger_move(slate, 1200.0, 300.0)
  tab.cancel_touch()
  expect tab.is_disabled("Undo") and tab.count(css(".sign")) == 2
}

test "a second finger doesn't spoil the first one's hill" {
  tab = open_paused()
  tab.click("Draw your own")
  tab.finger_down(slate, 100.0, 800.0)
  tab.finger_down(slate, 1500.0, 900.0, finger: 2)
  tab.finger_move(slate, 300.0, 950.0, finger: 2)
  tab.finger_up(finger: 2)
  expect tab.is_disabled("Undo")
  tab.finger_move(slate, 1500.0, 240.0)
  tab.finger_up()
  expect foot_of(tab, "dog") == "M 702 559.2"
}

test "a sign is dragged along the road in one step" {
  tab = open_paused()
  tab.click("Draw your own")
  wait(1s)
  tab.hover(css(".sign[data-kind=dog] > g"))
  tab.pointer_down()
  tab.point_at(slate, 500.0, 500.0)
  tab.point_at(slate, 380.0, 500.0)
  tab.pointer_up()
  expect tab.value("Move sleeping dog 1") == "1"
  tab.click("Undo")
  expect tab.value("Move sleeping dog 1") == "4" and tab.is_disabled("Undo")
}

test "each hazard adds a mishap, until the road is full" {
  tab = open_paused()
  for _ in 0..3 { tab.click("Pothole") }
  expect tab.is_disabled("Pothole") and tab.is_visible("The road is full.")
  expect running_order(tab).size == 2 + 6
  for _ in 0..5 { tab.click(css(".hazards li:first-child button")) }
  expect running_order(tab) == ["FETE BELOW", "FETE BOWEL", "FETE BELOW"]
  expect tab.is_visible("The road is clear, but there's always gravity.")
}

test "a hazard that's slid onto another changes places with it" {
  tab = open_paused()
  tab.type("Move sleeping dog 1", "7")
  expect tab.value("Move doubles cart 2") == "4"
}

test "a hazard that's slid past another leaves it where it was" {
  tab = open_paused()
  for spot in 5..=8 { tab.type("Move sleeping dog 1", "{spot}") }
  expect tab.value("Move doubles cart 2") == "7"
}

fn address_after_sliding(tab: BrowserTab, slider: Str, notches: [Int]) -> Text {
  for notch in notches { tab.type(slider, "{notch}") }
  settled_address(tab)
}

test "only where a slider ends up matters, and one Undo takes back its whole slide" {
  set_time_limit(120s)
  (slider, notches) = each(
    ("Move sleeping dog 1", [5, 7, 8, 7]),
    ("Move doubles cart 2", [6, 7, 4, 3]),
    ("Height 1 of 9", [205, 400, 800, 300]),
    ("Height 9 of 9", [535, 540, 180, 700]),
  )
  (wandering, direct) = (open_paused(), open_paused())
  for tab in [wandering, direct] { tab.click("Shape it with sliders") }
  start = wandering.value(slider)
  expect address_after_sliding(wandering, slider, notches)
    == address_after_sliding(direct, slider, notches[3..])
  wandering.click("Undo")
  expect wandering.value(slider) == start and wandering.is_disabled("Undo")
}

test "a slide is over once its slider has been left" {
  tab = open_paused()
  tab.type("Move sleeping dog 1", "7")
  tab.press("tab")
  tab.type("Move sleeping dog 1", "8")
  expect tab.value("Move doubles cart 2") == "4"
  tab.click("Undo")
  expect tab.value("Move sleeping dog 1") == "7"
}

test "two fingers on two sliders don't take back each other's slides" {
  tab = open_paused()
  tab.resize(1400, 1000)
  (dog, cart) = ("Move sleeping dog 1", "Move doubles cart 2")
  box = tab.bounding_box(dog)
  tab.finger_down(dog, 0.5 * box.width, box.height / 2.0)
  tab.finger_down(cart, 0.85 * box.width, box.height / 2.0, finger: 2)
  tab.finger_move(dog, 0.0, box.height / 2.0)
  tab.finger_up()
  tab.finger_move(cart, box.width, box.height / 2.0, finger: 2)
  expect tab.value(dog) == "0" and tab.value(cart) == "8"
}
