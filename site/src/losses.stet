// Keeps her from losing work without knowing it.
import browser
import widgets/toasts

// If she's away in another tab, it stays until she dismisses it, or she would never see it.
pub fn warn(text: Str) {
  toasts.show(text, kind: :warning, duration: if Window.is_visible() { 10s } else { 0s })
}

// The browser asks for as long as the calling task runs, so run that while her work isn't saved.
pub fn ask_before_leaving() { window.on_beforeunload(event => event.prevent_default()) }
