// Keeps her from losing work without knowing it.
import router
import widgets/toasts

// If she's away in another tab, it stays until she dismisses it, or she would never see it.
pub fn warn(text: Str) {
  toasts.show(text, kind: :warning, duration: if Window.is_visible() { 10s } else { 0s })
}

// This never returns. Await it in a task that runs while some of her work isn't saved.
pub fn ask_before_leaving() { await router.ask_before_leaving("Leave without saving?") }
