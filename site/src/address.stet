// Keeps the design in the page's address.
import browser
import router
import widgets/toasts
import ./rules/design { Design, first_design }
import ./rules/link { Link, link_to }

fn addressed() -> Design? {
  say = router.query("say") else return first_design()
  Link {
    say,
    print: router.query("print") else "",
    hill: router.query("hill") else "",
    road: router.query("road") else "",
  }.design()
}

pub fn opening_design() -> Design { addressed() else first_design() }

task report_damaged_link {
  if addressed() is none {
    toasts.show("That link has lost a wheel, so here's a fresh poster.")
  }
}

pub fn remember(design: Design) {
  if addressed() == design { return }
  link = link_to(design)
  router.replace("?say={link.say}&print={link.print}&road={link.road}&hill={link.hill}")
}

pub action copy_link(design: Design) {
  skip if running

  remember(design)
  if await Clipboard.write(window.location.href) {
    toasts.show("Copied. Whoever opens it sees this very disaster.", kind: :success)
  } else {
    toasts.show("This browser wouldn't copy it. The address bar has the same link.")
  }
}
