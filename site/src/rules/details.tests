fn with_names(names: [Str]) -> Details {
  var details = Details()
  for name in names { expect details.add(name) is none }
  details
}

fn names(details: Details) -> List<Text> { details.all.map(detail => detail.name) }

test "a name is refused if it's blank, or repeats a detail's or a column's" {
  var details = with_names([" Age ", "Région"])
  for name in ["", " \u{a0}"] { expect details.add(name) == :blank }
  for name in ["age", " AGE\u{a0}", "RE\u{301}GION"] { expect details.add(name) == :taken }
  for name in "Conversation LINE Speaker Variable Variant Status Before Word After Count".words() {
    expect details.add(name) == :column and details.rename(0, name) == :column
  }

  expect details.rename(0, "région") == :taken and details.rename(0, "") == :blank
  expect names(details) == ["Age", "Région"]
}

test "a detail keeps its values when it's renamed, even just to another case" {
  var details = with_names(["Age"])
  details.set_value(0, "dee", " older ")
  for name in ["AGE", "Generation"] {
    expect details.rename(0, name) is none and names(details) == [name]
    expect details.all[0].value_for("dee") == "older" and details.all[0].value_for("al") == ""
  }
}

test "details go back in the order added, whichever removal is undone first" {
  var details = with_names(["A", "B", "C"])
  removed = [0, 2].filter_map(id => details.remove(id))
  expect details.add("D") is none and details.remove(0) is none
  for detail in each(removed, removed.reversed()) { details.restore(detail) }
  expect names(details) == ["A", "B", "C", "D"]
}

test "a detail whose name has been taken comes back with a number" {
  var details = with_names(["Age", "age 2"])
  details.set_value(0, "dee", "older")
  removed = details.remove(0) else panic("it was added")
  expect details.add("AGE") is none
  details.restore(removed)
  expect names(details) == ["Age 3", "age 2", "AGE"]
  expect details.all.map(detail => detail.value_for("dee")) == ["older", "", ""]
}
