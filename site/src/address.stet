// Keeps the design in the page's address, and whether it's kept to a minute.
import browser
import router
import widgets/toasts
import ./rules/design { Design, first_design }
import ./rules/link { Link, link_to }

fn present_link() -> Link { Link(router.url) }

pub fn opening_design() -> Design { present_link().design() else first_design() }

pub fn has_limit() -> Bool { present_link().is_limited() }

task report_damaged_link {
  if present_link().design() is none {
    toasts.show("That link has lost a wheel, so here's a fresh poster.")
  }
}

pub fn remember(design: Design, is_limited: Bool) {
  // An address that already has the design stays as it's written, apart from the limit.
  present = present_link()
  if present.design() == design {
    if present.is_limited() == is_limited { return }
    if safe_href(present.with_limit(is_limited).text()) is some(to) { return router.replace(to) }
  }

  fresh = link_to(design).with_limit(is_limited)
  router.replace(safe_href(fresh.text()) else panic("it's only a query"))
}

pub action copy_link(design: Design, is_limited: Bool) {
  skip if running

  remember(design, is_limited)
  if await Clipboard.write(window.location.href) {
    toasts.show("Copied. Whoever opens it sees this very disaster.", kind: :success)
  } else {
    toasts.show("This browser wouldn't copy it. The address bar has the same link.")
  }
}
