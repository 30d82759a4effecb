// Copies links to this page.
import browser
import widgets/toasts

// `what` is how she's told what the link is to.
pub fn copy_link(query: Str, what: Str) {
  link = "{window.location.origin}{window.location.pathname}?{query}"
  if await Clipboard.write(link) {
    toasts.show("Copied a link to {what}.", kind: :success)
  } else {
    toasts.show("This browser wouldn't copy the link. It's {link}", kind: :warning, duration: 0s)
  }
}
