// Each canvas is painted again when this changes, so that it stays sharp.
pub var size = Window.size()

// Whether the person has asked their device for less motion.
pub fn is_still() -> Bool { Window.matches_media("(prefers-reduced-motion: reduce)") }

task follow_size {
  loop {
    await Window.wait_for(["resize"])
    @size = Window.size()
  }
}
