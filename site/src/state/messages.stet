// What the page says about a move. Only one such message shows at a time.
import widgets/toasts

// Says how a move went, in place of whatever was said of the one before. Only a toast that has a
// button can be taken down early.
pub action tell(message: Text, kind: toasts.Kind = :info) {
  restart if running

  _ = await toasts.show_with_button(message, "OK", kind: kind, duration: 5s)
}

pub fn clear() { tell.stop() }
