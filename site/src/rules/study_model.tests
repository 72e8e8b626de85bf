// Compares a study with a slow model of the README's rules, which works from the tags that were
// generated and not from their text.
import ./details { Detail }
import ./digest { Digest, speaker_key }
import ./groups { Cell, Grouping, Row, Table }
import ./settings { Selection }
import ./study { Conversation, Study, by_title }
import ./study_exports { counts_csv, examples_csv }

// People and ages are in alphabetical order.
table Person | quiet: Str | loud: Str {
  al         | "Al"       | "AL"
  eva        | "éva"      | "ÉVA"
  nobody     | "Unnamed"  | "Unnamed"
  zed        | "zed"      | "Zed"
}

table Age | quiet: Str | loud: Str {
  old     | "old"      | "OLD"
  young   | "Young"    | "YOUNG"
  unknown | ""         | ""
}

type Variable = ing | r
type Variant = a | b | c

data Turn {
  person: Person,
  is_loud: Bool,
  variable: Variable,
  variant: Variant,
  is_uncertain: Bool,
}

type Turns = List<Turn> where it.size <= 8
data Talk { is_ticked: Bool, turns: Turns }
type Talks = List<Talk> where it.size <= 5
data Facts { age: Age, is_loud: Bool, is_left_out: Bool }

// There are facts for each person.
data World { talks: Talks, facts: [Facts; 4] }

fn Turn.name(self) -> Text {
  if @is_loud { @person.loud } else { @person.quiet }
}

// The tagged word says where it is.
fn Turn.typed(self, word: Str) -> Text {
  name = if @person is :nobody { "" } else { "{@name()}: " }
  variable = if @is_loud { @variable.name.upper_ascii() } else { @variable.name }
  "{name}{word}\{{variable}={@variant.name}{if @is_uncertain { "?" } else { "" }}}"
}

// The ticked conversations' turns, each with its word.
fn World.said(self) -> List<(Text, Turn)> {
  var found = List<(Text, Turn)>()
  for number, talk in @talks {
    if not talk.is_ticked { continue }
    for at, turn in talk.turns { found.push(("w{number}x{at}", turn)) }
  }

  found
}

fn World.kept(self) -> List<(Text, Turn)> {
  @said().filter(((_, turn)) => not @facts[Int(turn.person)].is_left_out)
}

fn World.age_of(self, person: Person) -> Text {
  facts = @facts[Int(person)]
  if facts.is_loud { facts.age.loud } else { facts.age.quiet }
}

// Each row's heading and people, ending with Everyone.
fn World.rows(self, is_by_age: Bool) -> List<(Text, List<Person>)> {
  people = Person.all.filter(person => @kept().any(((_, turn)) => turn.person == person))
  var rows = List<(Text, List<Person>)>()
  if is_by_age {
    for age in Age.all {
      members = people.filter(person => @facts[Int(person)].age == age)
      first = members.first() else continue
      rows.push((if age is :unknown { "Not given" } else { @age_of(first) }, members))
    }
  } else {
    for person in people {
      first = @said().first_where(((_, turn)) => turn.person == person) else continue
      rows.push((first.1.name(), [person]))
    }
  }

  rows + [(Text("Everyone"), people)]
}

fn World.counted(self, variable: Variable, people: [Person]) -> List<(Text, Turn)> {
  @kept().filter(
    ((_, turn)) => not turn.is_uncertain and turn.variable == variable and people.has(turn.person)
  )
}

fn study_of(world: World) -> (Study, Detail) {
  var saved = List<Conversation>(), selection = Selection {}, age = Detail { id: 0, name: "Age" }
  for number, talk in world.talks {
    lines = List.filled_by(talk.turns.size, at => talk.turns[at].typed("w{number}x{at}"))
    id = "{9 - number}"
    saved.insert(0, Conversation {
      id,
      title: "Talk {number}",
      digest: Digest.read(id, lines.join("\n")),
    })

    selection.set_ticked(id, talk.is_ticked)
  }

  for at, person in Person.all {
    selection.set_left_out(speaker_key(person.loud), world.facts[at].is_left_out)
    age.values[speaker_key(person.loud)] = " {world.age_of(person)} "
  }

  (Study.of(by_title(saved), selection), age)
}

test "a study's tables and lists agree with the model" (world: World, is_by_age: Bool) {
  (study, age) = study_of(world)
  grouping = if is_by_age { Grouping.of(study, age) } else { Grouping.of(study, none) }
  expect study.left_out_count == world.said().size - world.kept().size
  expect study.uncertain().map(it => it.context.word)
    == world.kept().filter(it => it.1.is_uncertain).map(it => it.0)

  for variable in Variable.all {
    name = variable.name.upper_ascii()
    all = world.counted(variable, Person.all)
    variants = Variant.all.filter(variant => all.any(it => it.1.variant == variant))
    table = Table.of(name, study, grouping)
    rows = table.rows + [table.everyone]
    expect study.variables().has(name) == not all.is_empty()
    expect table.variants == variants.map(variant => Text(variant.name))
    expect rows.map(row => row.label) == world.rows(is_by_age).map(it => it.0)
    for at, (_, people) in world.rows(is_by_age) {
      (row, own) = (rows[at], world.counted(variable, people))
      expect row.total == own.size
      expect row.speaker_count == people.count(person => own.any(it => it.1.person == person))
      for column, variant in variants {
        words = own.filter(it => it.1.variant == variant).map(it => it.0)
        cell = Cell { variable: name, group: row.group, variant: variant.name }
        expect row.counts[column] == words.size
        expect cell.citations(study, grouping).map(it => it.context.word) == words
      }
    }
  }
}

fn cells(sheet: Str) -> List<List<Text>> {
  sheet.replace("\"", "").lines()[1..].map(line => line.split(',').list().map(cell => Text(cell)))
}

test "a study's files agree with the model, and with each other" (world: World) {
  (study, age) = study_of(world)
  examples = cells(examples_csv(study, [age]))
  expect examples.map(row => row[7]) == world.kept().map(it => it.0)
  for at, (word, turn) in world.kept() {
    name = world.rows(false).first_where(it => it.1.has(turn.person))?.0
    value = world.rows(true).first_where(it => it.1.has(turn.person))?.0
    expect examples[at][0] == "Talk {word[1..2]}" and examples[at][2] == name
    expect examples[at][9] == if value == "Not given" { "" } else { value }
  }

  counts = cells(counts_csv(study, [age]))
  counted = examples
    .filter(row => row[5] == "counted")
    .map(row => [row[3], row[2], row[4], row[9]].join("|"))
  expect counts.sum(row => row[3].to_int() else -1) == counted.size
  for row in counts {
    expect row[3].to_int() == counted.count(it => it == [row[0], row[1], row[2], row[4]].join("|"))
  }
}
