// A study's tables, whose rows are speakers or the values of one detail.
import unicode
import ./details { Detail }
import ./digest { Citation }
import ./study { Speaker, Study, alphabetical }
import ./tally { are_distinct, distinct, parts_add_up }

part groups_proofs

// Who's in a row. A speaker and a value are known by their keys, so neither can be mistaken for
// "Not given".
pub type Group = speaker(Text) | value(Text) | not_given

pub data Heading { group: Group, label: Text }

fn heading_for(speaker: Speaker, detail: read Detail?) -> Heading {
  chosen = detail else return Heading { group: :speaker(speaker.id), label: speaker.name }
  value = chosen.value_for(speaker.id)
  if value.is_empty() {
    Heading { group: :not_given, label: "Not given" }
  } else {
    Heading { group: :value(unicode.name_key(value)), label: value }
  }
}

// The rows in order, and the one that each speaker is in. Those who are left out aren't in any.
pub type Grouping { pub readonly headings: List<Heading>, groups: Map<Text, Group> }
  claim @headings.all_distinct(it => it.group)
  claim every _, group in @groups {
    any heading in @headings { heading.group == group }
  }

// The row that a speaker belongs in.
spec fn group_for(speaker: Text, detail: read Detail?) -> Group {
  chosen = detail else return :speaker(speaker)
  value = chosen.value_for(speaker)
  if value.is_empty() { :not_given } else { :value(unicode.name_key(value)) }
}

pub spec fn Grouping.is_by(self, detail: read Detail?, study: Study) -> Bool {
  every citation in study.citations { @group_of(citation) == group_for(citation.speaker, detail) }
}

// With no detail, the rows are speakers. A value is spelled as for the first speaker who has it.
pub fn Grouping.of(study: Study, detail: read Detail?) -> Grouping {
  claim result.is_by(detail, study)

  // Someone who's left out gets no row.
  claim every heading in result.headings {
    any speaker in study.speakers {
      not speaker.is_left_out and heading.group == group_for(speaker.id, detail)
    }
  }

  var headings = List<Heading>(), groups = Map<Text, Group>()
  for at, speaker in study.speakers {
    invariant headings.all_distinct(it => it.group)
    invariant every done in study.speakers[..at] { done.is_left_out or groups.has(done.id) }
    invariant every id, group in groups {
      group == group_for(id, detail) and any it in headings { it.group == group }
    }

    if speaker.is_left_out { continue }
    heading = heading_for(speaker, detail)
    groups[speaker.id] = heading.group
    if not headings.any(it => it.group == heading.group) { headings.push(heading) }
  }

  headings.sort_by(it => (it.group is :not_given, alphabetical(it.label)))
  Grouping { headings, groups }
}

pub fn Grouping.group_of(self, citation: Citation) -> read Group? { @groups.get(citation.speaker) }

// The heading of a speaker's row, if that's a detail's value.
pub fn Grouping.value_of(self, speaker: Str) -> Text? {
  group = try @groups.get(speaker)
  if group is not :value(_) { return none }
  @headings.first_where(it => it.group == group)?.label
}

// Names one count in a table. A total leaves out the group, the variant or both.
pub data Cell { variable: Text, group: Group? = none, variant: Text? = none }

pub fn Cell.includes(self, citation: Citation, grouping: Grouping) -> Bool {
  tag = citation.example.tag
  not tag.is_uncertain
    and tag.variable == @variable
    and (@variant is none or @variant == tag.variant)
    and (@group is none or @group == grouping.group_of(citation))
}

pub spec fn Cell.count(self, study: Study, grouping: Grouping) -> Int {
  study.citations.count(citation => @includes(citation, grouping))
}

pub fn Cell.citations(self, study: Study, grouping: Grouping) -> List<Citation> {
  // A count leads to as many examples as it says, and they're the very ones that it counts.
  claim result.size == @count(study, grouping)
  claim every citation in result {
    study.citations.has(citation) and not citation.example.tag.is_uncertain
  }

  claim every citation in study.citations { result.has(citation) == @includes(citation, grouping) }

  study.citations.filter(citation => @includes(citation, grouping))
}

// `counts` has one for each of its table's variants. `speaker_count` is how many speakers have an
// example in the row.
pub data Row { group: Group?, label: Text, speaker_count: Int, counts: List<Int>, total: Int }

pub data Table { variants: List<Text>, rows: List<Row>, everyone: Row }

spec fn Row.tallies(self, own: [Citation], variants: [Text]) -> Bool {
  @total == own.size and @counts.size == variants.size and every at, variant in variants {
    @counts[at] == own.count(it => it.example.tag.variant == variant)
  }
}

// Each figure in the row is the count of its cell.
spec fn Row.is_counted(
  self,
  variable: Text,
  variants: [Text],
  study: Study,
  grouping: Grouping,
) -> Bool {
  @total == Cell { variable, group: @group }.count(study, grouping)
    and @counts.size == variants.size
    and every at, variant in variants {
      @counts[at] == Cell { variable, group: @group, variant }.count(study, grouping)
    }
}

// There's a row for each group and one column for each variant, and all their figures are right.
spec fn Table.is_counted(self, variable: Text, study: Study, grouping: Grouping) -> Bool {
  @rows.size == grouping.headings.size
    and (every at, row in @rows { row.group == grouping.headings[at].group })
    and (every row in @rows { row.is_counted(variable, @variants, study, grouping) })
    and @everyone.group is none
    and @everyone.is_counted(variable, @variants, study, grouping)
    and @variants.all_distinct(variant => variant)
    and every citation in study.citations {
      if Cell { variable }.includes(citation, grouping) {
        @variants.has(citation.example.tag.variant)
      }
    }
}

// The examples are shared out among the rows first, since a search of them all for each count
// would be too slow.
pub fn Table.of(variable: Str, study: Study, grouping: Grouping) -> Table {
  claim result.is_counted(variable, study, grouping)

  counted = Cell { variable }.citations(study, grouping)
  variants = variants_in(counted)
  shares = counted.group_by(it => copy grouping.group_of(it))
  var rows = List<Row>()
  for at, heading in grouping.headings {
    invariant rows.size == at and every i, row in rows { row.group == grouping.headings[i].group }
    invariant every row in rows { row.is_counted(variable, variants, study, grouping) }

    own = shares.get(heading.group) else []
    prove own == counted.filter(it => grouping.group_of(it) == heading.group)
    row = row_of(heading.group, heading.label, own, variants)
    proof share_is_cell(study.citations, variable, row.group, grouping)
    proof row_is_counted(row, own, variable, variants, study, grouping)
    rows.push(row)
  }

  everyone = row_of(none, "Everyone", counted, variants)
  proof row_is_counted(everyone, counted, variable, variants, study, grouping)
  Table { variants, rows, everyone }
}

fn variants_in(citations: [Citation]) -> List<Text> {
  claim result.all_distinct(variant => variant)
  claim every citation in citations { result.has(citation.example.tag.variant) }

  found = distinct(citations.map(it => Text(it.example.tag.variant)))
  found.sorted()
}

fn row_of(group: Group?, label: Str, own: [Citation], variants: [Text]) -> Row {
  claim result.group == group and result.tallies(own, variants)

  Row {
    group,
    label,
    speaker_count: Set.of(own.map(it => it.speaker)).size,
    counts: variants.map(variant => own.count(it => it.example.tag.variant == variant)),
    total: own.size,
  }
}
