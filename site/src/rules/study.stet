// Joins conversations into a study.
import unicode
import extra/text_order
import ./digest { Citation, Digest }
import ./settings { Selection }
import ./tally

pub data Conversation { key id: Text, title: Text, digest: Digest }

// Sorts names as people would look for them. Names that match have the same key.
pub fn alphabetical(name: Str) -> (Text, Text) {
  plain = unicode.name_key(name)
  (text_order.sort_key(plain), plain)
}

// A tie goes by the id, so that editing a conversation doesn't move it.
pub fn by_title(conversations: [Conversation]) -> List<Conversation> {
  conversations.sorted_by(it => (alphabetical(it.title), copy it.id))
}

// A warning for each conversation that may be in the study twice, by its id.
pub fn warnings(ticked: [Conversation]) -> Map<Text, Text> {
  namesakes = ticked.map(it => unicode.name_key(it.title)).group_by(title => copy title)
  var found = Map<Text, Text>()
  for conversation in ticked {
    source = conversation.digest.source
    shares_title = namesakes[unicode.name_key(conversation.title)].size > 1
    shares_text =
      not unicode.trim(source).is_empty() and ticked.count(it => it.digest.source == source) > 1
    if what_is_shared(shares_title, shares_text) is some(what) {
      found[conversation.id] = "Shares its {what} with another ticked conversation."
    }
  }

  found
}

table what_is_shared(shares_title: Bool, shares_text: Bool) -> Str? {
  true  | true  => "title and its text"
  true  | false => "title"
  false | true  => "text"
  false | false => none
}

// `id` is the key that their examples have.
pub data Speaker { key id: Text, name: Text, is_left_out: Bool }

// `speakers` has even those who are left out, and `citations` has the examples of the rest, in the
// conversations' order and then as typed.
pub type Study {
  pub readonly ticked: List<Conversation>,
  pub readonly speakers: List<Speaker>,
  pub readonly citations: List<Citation>,
  pub readonly left_out_count: Int,
}
  claim every citation in @citations {
    any speaker in @speakers { speaker.id == citation.speaker and not speaker.is_left_out }
  }

// It has the ticked conversations' examples in order, less just those that it says are left out.
pub spec fn Study.is_of(self, conversations: [Conversation], selection: Selection) -> Bool {
  said = conversations
    .filter(it => not selection.unticked.has(it.id))
    .flat_map(it => it.digest.citations)
  @citations == said.filter(it => not selection.left_out.has(it.speaker))
    and @left_out_count == said.count(it => selection.left_out.has(it.speaker))
}

pub fn Study.of(conversations: [Conversation], selection: Selection) -> Study {
  claim result.is_of(conversations, selection)

  // Nobody who's left out is quoted.
  claim every citation in result.citations { not selection.left_out.has(citation.speaker) }
  claim every speaker in result.speakers {
    speaker.is_left_out == selection.left_out.has(speaker.id)
  }

  ticked = conversations.filter(it => selection.is_ticked(it.id))
  all = ticked.flat_map(it => it.digest.citations)
  citations = all.filter(it => not selection.left_out.has(it.speaker))
  speakers = speakers_in(ticked, selection.left_out)
  prove every citation in all {
    any name in ticked.flat_map(it => it.digest.names) {
      unicode.name_key(name) == citation.speaker
    }
  }

  prove every citation in all {
    any speaker in speakers { speaker.id == citation.speaker }
  }

  Study { ticked, speakers, citations, left_out_count: all.size - citations.size }
}

// A name is spelled as in the first conversation that has it.
fn speakers_in(ticked: [Conversation], left_out: Set<Text>) -> List<Speaker> {
  claim every speaker in result { speaker.is_left_out == left_out.has(speaker.id) }
  claim every name in ticked.flat_map(it => it.digest.names) {
    any speaker in result { speaker.id == unicode.name_key(name) }
  }

  var found = Map<Text, Text>()
  names = ticked.flat_map(it => it.digest.names)
  for at, name in names {
    invariant every done in names[..at] { found.has(unicode.name_key(done)) }

    _ = found.get_or_insert(unicode.name_key(name), name)
  }

  found
    .map((id, name) => Speaker { id, name, is_left_out: left_out.has(id) })
    .sorted_by(speaker => alphabetical(speaker.name))
}

// The variables that have a table, in the order that they're first tagged.
pub fn Study.variables(self) -> List<Text> { tally.variables(@citations.map(it => it.example)) }

pub fn Study.uncertain(self) -> List<Citation> {
  @citations.filter(it => it.example.tag.is_uncertain)
}

// The ticked conversations' titles, by their ids.
pub fn Study.titles(self) -> Map<Text, Text> { Map.of(@ticked, it => (it.id, it.title)) }

// The speakers' names, by their keys.
pub fn Study.names(self) -> Map<Text, Text> { Map.of(@speakers, it => (it.id, it.name)) }
