// A narrow window shows one part of the page at a time.

const narrow = "(width < 760px)"

pub table Part | label: Str {
  write        | "Write"
  transcript   | "Transcript"
  counts       | "Counts"
}

pub var is_narrow = Window.matches_media(narrow)
pub var part = Part.transcript

task watch_width {
  loop {
    await Window.wait_for(["resize"])
    @is_narrow = Window.matches_media(narrow)
  }
}

pub fn show(part: Part) { @part = part }
