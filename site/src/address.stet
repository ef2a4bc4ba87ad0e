// Keeps the design in the page's address, and whether it's kept to a minute.
import browser
import router
import widgets/toasts
import ./rules/design { Design, first_design }
import ./rules/link { Link, link_to, with_limit }

fn addressed() -> Design? {
  if router.query("minute") is some(value) and (value != "1" or router.query("end") != "1") {
    return none
  }

  say = router.query("say") else return first_design()
  lines = router.query("lines")
  if lines is not none and router.query("end") != "1" { return none }
  Link {
    say,
    print: router.query("print") else "",
    hill: router.query("hill") else "",
    road: router.query("road") else "",
    lines: lines else "",
  }.design()
}

pub fn opening_design() -> Design { addressed() else first_design() }

pub fn has_limit() -> Bool {
  router.query("minute") is not none and addressed() is not none
}

task report_damaged_link {
  if addressed() is none {
    toasts.show("That link has lost a wheel, so here's a fresh poster.")
  }
}

pub fn remember(design: Design, is_limited: Bool) {
  // An address that already has the design stays as it's written, apart from the limit.
  if addressed() == design {
    if has_limit() == is_limited { return }
    if safe_href(with_limit(router.url, is_limited)) is some(to) { return router.replace(to) }
  }

  router.replace(
    safe_href(with_limit("{address_of(design)}", is_limited)) else panic("it's only a query")
  )
}

// A link that's cut short loses some of its hill. If it has lines, `end` shows even a digit's loss.
fn address_of(design: Design) -> Href {
  Link { say, print, road, lines, hill } = link_to(design)
  if lines.is_empty() {
    "?say={say}&print={print}&road={road}&hill={hill}"
  } else {
    "?say={say}&print={print}&road={road}&lines={lines}&hill={hill}&end=1"
  }
}

pub action copy_link(design: Design, is_limited: Bool) {
  skip if running

  remember(design, is_limited)
  if await Clipboard.write(window.location.href) {
    toasts.show("Copied. Whoever opens it sees this very disaster.", kind: :success)
  } else {
    toasts.show("This browser wouldn't copy it. The address bar has the same link.")
  }
}
