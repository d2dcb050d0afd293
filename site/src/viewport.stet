// How wide the window is, in pixels.
pub var width = Window.size().0

task follow_window {
  loop {
    await Window.wait_for(["resize"])
    @width = Window.size().0
  }
}
