// A narrow window shows one part of the page at a time.

const narrow = "(width < 760px)"

pub table Part | label: Str {
  write        | "Write"
  transcript   | "Transcript"
  counts       | "Counts"
}

pub var is_narrow = Window.matches_media(narrow)
pub var part = Part.transcript

// A wide window hides the editor by shutting its pane, which opens again when this goes up.
pub var calls_for_editor = 0

task watch_width {
  loop {
    await Window.wait_for(["resize"])
    @is_narrow = Window.matches_media(narrow)
  }
}

pub fn show(part: Part) {
  @part = part
  if part is :write { @calls_for_editor += 1 }
}
