// The warning about the trial that's on the page. Only one shows at a time.
import widgets/toasts
import ../notes/wording
import ../rules/terms { Breach }

var latest = ""

// A drag along the map is refused many times over, so a reason that's showing isn't given again.
pub fn refuse(breach: Breach) {
  reason = wording.reason(breach)
  if not show.running or @latest != reason { show(reason) }
}

pub action show(text: Text) {
  restart if running

  @latest = text
  _ = await toasts.show_with_button(text, "OK", kind: :warning, duration: 5s)
}

pub fn dismiss() { show.stop() }
