// Counts the tagged examples, by variable, speaker and variant.
import ./lines { Line }
import ./tokens { Tag, Token }

part tally_proofs

// One tag, which starts `start` bytes into its line.
pub data Example { line: Int, start: Size, speaker: Text, tag: Tag }

// Where a tag was typed, which tells it from every other in its conversation.
pub data TagPlace { line: Int, start: Size }

pub fn Example.place(self) -> TagPlace { TagPlace { line: @line, start: @start } }

pub fn examples_in(lines: [Line]) -> List<Example> {
  // There's an example for each tag, and no others.
  claim result.size == lines.sum(line => line.tokens.count(token => token.kind is :tag(_)))

  // Each tag is credited to the speaker of its line.
  claim every line in lines {
    every token in line.tokens {
      if token.kind is :tag(tag) {
        result.has(Example { line: line.number, start: token.start, speaker: line.speaker, tag })
      }
    }
  }

  claim every example in result {
    any line in lines {
      (example.line, example.speaker) == (line.number, line.speaker) and any token in line.tokens {
        token.kind == :tag(example.tag) and token.start == example.start
      }
    }
  }

  lines.flat_map(line => line.tokens.filter_map(token => example_at(line, token)))
}

fn example_at(line: Line, token: Token) -> Example? {
  :tag(tag) = token.kind else return none
  Example { line: line.number, start: token.start, speaker: line.speaker, tag }
}

pub fn speaker_name(speaker: Str) -> Text {
  if speaker.is_empty() { "Unnamed" } else { speaker }
}

// Names one count in a table. A total leaves out the speaker, the variant or both.
pub data Cell { variable: Text, speaker: Text? = none, variant: Text? = none }

pub fn Cell.includes(self, example: Example) -> Bool {
  not example.tag.is_uncertain
    and example.tag.variable == @variable
    and (@speaker is none or @speaker == example.speaker)
    and (@variant is none or @variant == example.tag.variant)
}

pub fn Cell.examples(self, among: [Example]) -> List<Example> {
  // A count leads to as many examples as it says, and none of them is in doubt.
  claim result.size == @count(among)
  claim every example in result { not example.tag.is_uncertain }

  // They're the very ones that it counts.
  claim every example in result { among.has(example) }
  claim every example in among { result.has(example) == @includes(example) }

  among.filter(example => @includes(example))
}

pub fn Cell.count(self, among: [Example]) -> Int { among.count(example => @includes(example)) }

pub fn uncertain(examples: [Example]) -> List<Example> {
  examples.filter(example => example.tag.is_uncertain)
}

// The variables that have a table, in the order that they're first tagged.
pub fn variables(examples: [Example]) -> List<Text> {
  claim are_distinct(result)
  claim every example in examples { example.tag.is_uncertain or result.has(example.tag.variable) }

  var found = List<Text>()
  for example in examples {
    if not example.tag.is_uncertain and not found.has(example.tag.variable) {
      found.push(example.tag.variable)
    }
  }

  found
}

// The headings of one variable's table.
pub data Headings { speakers: List<Text>, variants: List<Text> }

// Everyone in `speakers` gets a row, even if they never use the variable.
pub fn headings(variable: Str, examples: [Example], speakers: [Text]) -> Headings {
  claim are_distinct(result.speakers) and are_distinct(result.variants)
  claim every example in examples {
    if not example.tag.is_uncertain and example.tag.variable == variable {
      result.speakers.has(example.speaker) and result.variants.has(example.tag.variant)
    }
  }

  counted = Cell { variable }.examples(examples)
  Headings {
    speakers: distinct(speakers.list() + counted.map(example => example.speaker)),
    variants: distinct(counted.map(example => example.tag.variant).sorted()),
  }
}

pub spec fn are_distinct<N: Exact>(names: [N]) -> Bool {
  every j in 0..names.size {
    every i in 0..j { names[i] != names[j] }
  }
}

pub fn distinct(names: [Text]) -> List<Text> {
  claim are_distinct(result) and every name in names { result.has(name) }

  var found = List<Text>()
  for name in names {
    if not found.has(name) { found.push(name) }
  }

  found
}

// Each variant that's been named, even in doubt, in alphabetical order.
pub fn known_tags(examples: [Example]) -> List<Tag> {
  named = examples.filter(example => not example.tag.variant.is_empty())
  pairs = named.group_by(example => (copy example.tag.variable, copy example.tag.variant)).keys()
  pairs.sorted().map(((variable, variant)) => Tag { variable, variant })
}

// Rounds to the nearest whole percent.
pub fn percent(part: Int, whole: Int) -> Int {
  require whole > 0

  (part * 200 + whole) / (whole * 2)
}
