// A study's tables, whose rows are speakers or the values of one detail.
import unicode
import ./details { Detail }
import ./digest { Citation }
import ./study { Speaker, Study, alphabetical }

// Who's in a row. A speaker and a value are known by their keys, so neither can be mistaken for
// "Not given".
pub type Group = speaker(Text) | value(Text) | not_given

pub data Heading { group: Group, label: Text }

fn heading_for(speaker: Speaker, detail: read Detail?) -> Heading {
  chosen = detail else return Heading { group: :speaker(speaker.id), label: speaker.name }
  value = chosen.value_for(speaker.id)
  if value.is_empty() {
    Heading { group: :not_given, label: "Not given" }
  } else {
    Heading { group: :value(unicode.name_key(value)), label: value }
  }
}

// The rows in order, and the one that each speaker is in. Those who are left out aren't in any.
pub type Grouping { pub readonly headings: List<Heading>, groups: Map<Text, Group> }

// With no detail, the rows are speakers. A value is spelled as for the first speaker who has it.
pub fn Grouping.of(study: Study, detail: read Detail?) -> Grouping {
  var headings = List<Heading>(), groups = Map<Text, Group>()
  for speaker in study.speakers {
    if speaker.is_left_out { continue }
    heading = heading_for(speaker, detail)
    groups[speaker.id] = heading.group
    if not headings.any(it => it.group == heading.group) { headings.push(heading) }
  }

  headings.sort_by(it => (it.group is :not_given, alphabetical(it.label)))
  Grouping { headings, groups }
}

pub fn Grouping.group_of(self, citation: Citation) -> read Group? { @groups.get(citation.speaker) }

// The heading of a speaker's row, if that's a detail's value.
pub fn Grouping.value_of(self, speaker: Str) -> Text? {
  group = try @groups.get(speaker)
  if group is not :value(_) { return none }
  @headings.first_where(it => it.group == group)?.label
}

// Names one count in a table. A total leaves out the group, the variant or both.
pub data Cell { variable: Text, group: Group? = none, variant: Text? = none }

pub fn Cell.includes(self, citation: Citation, grouping: Grouping) -> Bool {
  tag = citation.example.tag
  not tag.is_uncertain
    and tag.variable == @variable
    and (@variant is none or @variant == tag.variant)
    and (@group is none or @group == grouping.group_of(citation))
}

pub fn Cell.citations(self, study: Study, grouping: Grouping) -> List<Citation> {
  study.citations.filter(citation => @includes(citation, grouping))
}

// `counts` has one for each of its table's variants. `speaker_count` is how many speakers have an
// example in the row.
pub data Row { group: Group?, label: Text, speaker_count: Int, counts: List<Int>, total: Int }

pub data Table { variants: List<Text>, rows: List<Row>, everyone: Row }

// The examples are shared out among the rows first, since a search of them all for each count
// would be too slow.
pub fn Table.of(variable: Str, study: Study, grouping: Grouping) -> Table {
  counted = Cell { variable }.citations(study, grouping)
  variants = Set.of(counted.map(it => Text(it.example.tag.variant))).keys().sorted()
  shares = counted.group_by(it => copy grouping.group_of(it))
  Table {
    variants,
    rows: grouping.headings.map(
      it => row_of(it.group, it.label, shares.get(it.group) else [], variants)
    ),
    everyone: row_of(none, "Everyone", counted, variants),
  }
}

fn row_of(group: Group?, label: Str, own: [Citation], variants: [Text]) -> Row {
  Row {
    group,
    label,
    speaker_count: Set.of(own.map(it => it.speaker)).size,
    counts: variants.map(variant => own.count(it => it.example.tag.variant == variant)),
    total: own.size,
  }
}
