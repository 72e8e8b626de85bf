// Joins conversations into a study.
import unicode
import extra/text_order
import ./digest { Digest }

pub data Conversation { key id: Text, title: Text, digest: Digest }

// Sorts names as people would look for them. Names that match have the same key.
pub fn alphabetical(name: Str) -> (Text, Text) {
  plain = unicode.name_key(name)
  (text_order.sort_key(plain), plain)
}

// A tie goes by the id, so that editing a conversation doesn't move it.
pub fn by_title(conversations: [Conversation]) -> List<Conversation> {
  conversations.sorted_by(it => (alphabetical(it.title), copy it.id))
}

// A warning for each conversation that may be in the study twice, by its id.
pub fn warnings(ticked: [Conversation]) -> Map<Text, Text> {
  namesakes = ticked.map(it => unicode.name_key(it.title)).group_by(title => copy title)
  var found = Map<Text, Text>()
  for conversation in ticked {
    source = conversation.digest.source
    shares_title = namesakes[unicode.name_key(conversation.title)].size > 1
    shares_text =
      not unicode.trim(source).is_empty() and ticked.count(it => it.digest.source == source) > 1
    if what_is_shared(shares_title, shares_text) is some(what) {
      found[conversation.id] = "Shares its {what} with another ticked conversation."
    }
  }

  found
}

table what_is_shared(shares_title: Bool, shares_text: Bool) -> Str? {
  true  | true  => "title and its text"
  true  | false => "title"
  false | true  => "text"
  false | false => none
}
