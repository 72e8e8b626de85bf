// What's known about the speakers, such as their age.
import json { Json }
import unicode
import ./exports { counts_columns, examples_columns }

pub const conversation_column = "conversation"

// `id` counts the details in the order added. `values` has what was typed, by speakers' keys.
pub data Detail { key id: Int, name: Text, values: Map<Text, Text> = Map() }
pub Detail is Json

// This is empty if the speaker has no value.
pub fn Detail.value_for(self, speaker: Str) -> Text { unicode.trim(@values.get(speaker) else "") }

pub table Refusal | reason: Str {
  blank           | "A detail needs a name."
  taken           | "Another detail has that name."
  column          | "The study's files already have a column with that name."
}

fn is_column(key: Str) -> Bool {
  key == conversation_column or counts_columns.has(key) or examples_columns.has(key)
}

// No column of the study's files has a blank name, or the same name as another. This isn't a claim
// on the type, since saved settings that broke it would all be dropped as unreadable.
spec fn are_well_named(details: [Detail]) -> Bool {
  every j, detail in details {
    key = unicode.name_key(detail.name)
    not key.is_empty()
      and not is_column(key)
      and every i in 0..j { unicode.name_key(details[i].name) != key }
  }
}

pub type Details { pub readonly all: List<Detail> = [], ever_added: Int = 0 }
pub Details is Json

pub fn Details.new() -> Details { Details {} }

pub fn Details.get(self, id: Int) -> Detail? { @all.first_where(detail => detail.id == id) }

// Why a detail can't have this name. One that's being renamed, at `place`, doesn't repeat itself.
fn Details.refusal(self, name: Str, place: Int? = none) -> Refusal? {
  key = unicode.name_key(name)
  if key.is_empty() { return :blank }
  if is_column(key) { return :column }
  namesake = @all.find_where(it => unicode.name_key(it.name) == key)
  if namesake is none or namesake == place { none } else { :taken }
}

pub fn Details.add(edit self, typed: Str) -> Refusal? {
  claim if are_well_named(old @all) { are_well_named(@all) }
  claim result is none or identical(self, old self)

  name = unicode.trim(typed)
  if @refusal(name) is some(refusal) { return refusal }
  @all.push(Detail { id: @ever_added, name })
  @ever_added += 1
  none
}

pub fn Details.rename(edit self, id: Int, typed: Str) -> Refusal? {
  claim if are_well_named(old @all) { are_well_named(@all) }
  claim result is none or identical(self, old self)

  name = unicode.trim(typed)
  place = @all.find_where(it => it.id == id)
  if @refusal(name, place) is some(refusal) { return refusal }
  if place is some(at) { @all[at].name = name }
  none
}

pub fn Details.set_value(edit self, id: Int, speaker: Str, value: Str) {
  if edit @all.first_where(it => it.id == id) is some(detail) {
    if value.is_empty() {
      detail.values.swap_remove(speaker)
    } else {
      detail.values[speaker] = value
    }
  }
}

// Returns what was removed, so that it can be restored.
pub fn Details.remove(edit self, id: Int) -> Detail? {
  @all.remove(try @all.find_where(it => it.id == id))
}

// Puts a detail back in its place. If its name has been taken since, it gets a number, as in
// "Age 2", which is better than losing its values.
pub fn Details.restore(edit self, removed: Detail) {
  claim if are_well_named(old @all) { are_well_named(@all) }
  claim any detail in @all {
    detail.id == removed.id and identical(detail.values, removed.values)
  }

  var name = removed.name, number = 1
  while @refusal(name) is not none {
    number += 1
    name = "{removed.name} {number}"
  }

  @all.insert(@all.count(it => it.id < removed.id), Detail { ..removed, name })
}
