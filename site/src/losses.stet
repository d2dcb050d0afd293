// Tells her that something she did hasn't been kept.
import widgets/toasts

// If she's away in another tab, it stays until she dismisses it, or she would never see it.
pub fn warn(text: Str) {
  toasts.show(text, kind: :warning, duration: if Window.is_visible() { 10s } else { 0s })
}
