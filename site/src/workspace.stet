// What the editor is looking at, and how much room there is for it. None of this is saved.

pub var window_width = Window.size().0

task follow_window {
  loop {
    await Window.wait_for(["resize"])
    @window_width = Window.size().0
  }
}
