// All that's set in a study. It's saved apart from the conversations, so that saving it can't
// overwrite one.
import json { Json }

// `unticked` has conversations' ids, so a new one starts ticked.
pub type Settings { unticked: Set<Text> = Set() }
pub Settings is Json

pub fn Settings.new() -> Settings { Settings {} }

pub fn Settings.is_ticked(self, id: Str) -> Bool { not @unticked.has(id) }

pub fn Settings.set_ticked(edit self, id: Str, is_ticked: Bool) {
  if is_ticked { @unticked.swap_remove(id) } else { @unticked.add(id) }
}
