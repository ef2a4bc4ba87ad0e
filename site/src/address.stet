// Keeps the design in the page's address.
import browser
import router
import widgets/toasts
import ./rules/design { Design, first_design }
import ./rules/link { Link, link_to }

fn addressed() -> Design? {
  say = router.query("say") else return first_design()
  lines = router.query("lines")
  if lines is not none and router.query("end") != "1" { return none }
  Link {
    say,
    print: router.query("print") else "",
    hill: router.query("hill") else "",
    road: router.query("road") else "",
    lines: lines else "",
  }.design()
}

pub fn opening_design() -> Design { addressed() else first_design() }

task report_damaged_link {
  if addressed() is none {
    toasts.show("That link has lost a wheel, so here's a fresh poster.")
  }
}

// A link that's cut short loses some of its hill. If it has lines, `end` shows even a digit's loss.
pub fn remember(design: Design) {
  if addressed() == design { return }
  Link { say, print, road, lines, hill } = link_to(design)
  if lines.is_empty() {
    router.replace("?say={say}&print={print}&road={road}&hill={hill}")
  } else {
    router.replace("?say={say}&print={print}&road={road}&lines={lines}&hill={hill}&end=1")
  }
}

pub action copy_link(design: Design) {
  skip if running

  remember(design)
  if await Clipboard.write(window.location.href) {
    toasts.show("Copied. Whoever opens it sees this very disaster.", kind: :success)
  } else {
    toasts.show("This browser wouldn't copy it. The address bar has the same link.")
  }
}
