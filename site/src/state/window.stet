// The size of the browser's window, in pixels.
pub var size = Window.size()

task follow_window {
  loop {
    await Window.wait_for(["resize"])
    @size = Window.size()
  }
}
