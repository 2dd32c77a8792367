// Each canvas is painted again when this changes, so that it stays sharp.
pub var size = Window.size()

task follow_size {
  loop {
    await Window.wait_for(["resize"])
    @size = Window.size()
  }
}
