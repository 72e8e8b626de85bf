// All that's set in a study. It's saved apart from the conversations, so that saving it can't
// overwrite one.
import json { Json }
import ./details { Details }

// What counts. This has only the exceptions, by conversations' ids and speakers' keys, so anything
// new counts.
pub data Selection { unticked: Set<Text> = Set(), left_out: Set<Text> = Set() }
pub Selection is Json

pub fn Selection.is_ticked(self, id: Str) -> Bool { not @unticked.has(id) }

pub fn Selection.set_ticked(edit self, id: Str, is_ticked: Bool) {
  if is_ticked { @unticked.swap_remove(id) } else { @unticked.add(id) }
}

pub fn Selection.set_left_out(edit self, speaker: Str, is_left_out: Bool) {
  if is_left_out { @left_out.add(speaker) } else { @left_out.swap_remove(speaker) }
}

pub data Settings { selection: Selection = Selection {}, details: Details = Details() }
pub Settings is Json
