// What's showing: a conversation or the study, and in a narrow window, one part of it at a time.
import router

const narrow = "(width < 760px)"

pub table Part | label: Str {
  write        | "Write"
  transcript   | "Transcript"
  counts       | "Counts"
}

pub table StudyPart | label: Str {
  conversations     | "Conversations"
  speakers          | "Speakers"
  counts            | "Counts"
}

pub var is_narrow = Window.matches_media(narrow)
pub var part = Part.transcript
pub var study_part = StudyPart.conversations

// A wide window hides the editor by shutting its pane, which opens again when this goes up.
pub var calls_for_editor = 0

// The study has its own address, so Back returns to it from an example.
pub live is_in_study = router.fragment() == "study"

pub fn enter_study() { router.step("#study") }

pub fn leave_study() { router.step("#conversation") }

task watch_width {
  loop {
    await Window.wait_for(["resize"])
    @is_narrow = Window.matches_media(narrow)
  }
}

pub fn show(part: Part) {
  @part = part
  if part is :write { @calls_for_editor += 1 }
}

pub fn show_in_study(part: StudyPart) { @study_part = part }
