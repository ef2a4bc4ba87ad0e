import test_tabs { css }
import ../picture/frame { frame_at }
import ../reading { open_paused, scrub_to }
import ../rules/design { first_design }
import ../rules/show { Show }

// Other page tests go by a letter's label, which would still be there if its chalk weren't.
test "the page chalks each letter's strokes, in its color and its place" with test_tabs {
  tab = open_paused()
  time = each(19.0, 30.0, 122.0)
  scrub_to(tab, time)
  frame = frame_at(Show(first_design()), time)
  expect tab.attribute(css(".world"), "transform") == frame.camera.pose().transform()
  expect tab.count(css(".world > g")) == frame.figures.size
  for i, figure in frame.figures {
    :letter(_, chalk) = figure.drawing else continue
    group = ".world > g:nth-child({i + 1})"
    expect tab.attribute(css(group), "transform") == figure.pose.transform()
    expect tab.attribute(css(group), "opacity") == "1"
    strokes = css("{group} > path[stroke-width='14'][stroke-opacity='1'][fill='none']")
    expect tab.attribute(strokes, "d") == figure.drawing.marks(0)[0].path
    expect tab.attribute(strokes, "stroke") == chalk.color
  }
}

test "the page draws nothing in front of the commentary or the small print" with test_tabs {
  tab = open_paused()
  time = each(19.0, 122.0)
  scrub_to(tab, time)
  for title in frame_at(Show(first_design()), time).titles {
    for mark in title.drawing.marks(0) {
      expect tab.count(css(".world ~ g > path[d='{mark.path}'][stroke='{mark.chalk.color}']")) == 1
    }
  }
}
