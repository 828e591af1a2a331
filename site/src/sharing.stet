// Links that hold a whole design.
import browser
import router
import widgets/toasts
import ./design { Design }
import ./work { Work }

pub fn linked_design() -> Design? { Design.from_code(try router.query("gem")) }

// Otherwise a reload would put the linked gem in place of what's been made since.
pub fn leave_link_unless_showing(work: Work) {
  if linked_design() is some(design) and work != Work { design } { router.replace("/") }
}

task report_damaged_link {
  if router.query("gem") is not none and linked_design() is none {
    toasts.show("The gem in that link couldn’t be read.", kind: :warning)
  }
}

pub action copy_link(design: Design) {
  skip if running

  code = design.code()
  if await Clipboard.write("{window.location.origin}{window.location.pathname}?gem={code}") {
    toasts.show("Link copied.")
  } else {
    router.replace("?gem={code}")
    toasts.show("This browser wouldn’t copy the link, so it’s in the address bar.", kind: :warning)
  }
}
