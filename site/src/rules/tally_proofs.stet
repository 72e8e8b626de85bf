// Proofs that the tables count every example once.
part of tally

// A certain example is in the cell for its own variable, speaker and variant, and in no other.
// An uncertain one is in the separate list, and in no cell at all.
pub proof fn each_example_has_one_place(
  examples: [Example],
  at: Int,
  variable: Text,
  speaker: Text,
  variant: Text,
) {
  require 0 <= at < examples.size

  spec example = examples[at]
  claim Cell { variable, speaker, variant }.includes(example)
    == (not example.tag.is_uncertain
      and (variable, speaker, variant)
        == (example.tag.variable, example.speaker, example.tag.variant))
  claim uncertain(examples).has(example) == example.tag.is_uncertain
}

// A row's counts add up to its total. That holds for the row of totals too.
pub proof fn rows_add_up(examples: [Example], variable: Text, speaker: Text?, variants: [Text]) {
  require are_distinct(variants)
  require every example in examples {
    if Cell { variable }.includes(example) { variants.has(example.tag.variant) }
  }

  claim variants.sum(variant => Cell { variable, speaker, variant }.count(examples))
    == Cell { variable, speaker }.count(examples)

  parts_add_up(
    examples,
    variants,
    example => example.tag.variant,
    example => Cell { variable, speaker }.includes(example),
    variant => Cell { variable, speaker, variant }.count(examples),
  )
}

// A column's counts add up to its total.
pub proof fn columns_add_up(examples: [Example], variable: Text, variant: Text?, speakers: [Text]) {
  require are_distinct(speakers)
  require every example in examples {
    if Cell { variable }.includes(example) { speakers.has(example.speaker) }
  }

  claim speakers.sum(speaker => Cell { variable, speaker, variant }.count(examples))
    == Cell { variable, variant }.count(examples)

  parts_add_up(
    examples,
    speakers,
    example => example.speaker,
    example => Cell { variable, variant }.includes(example),
    speaker => Cell { variable, speaker, variant }.count(examples),
  )
}

// The tables' totals and the uncertain list account for every example.
pub proof fn tables_add_up(examples: [Example], names: [Text]) {
  require are_distinct(names)
  require every example in examples { example.tag.is_uncertain or names.has(example.tag.variable) }
  claim names.sum(variable => Cell { variable }.count(examples)) + uncertain(examples).size
    == examples.size

  parts_add_up(
    examples,
    names,
    example => example.tag.variable,
    example => not example.tag.is_uncertain,
    variable => Cell { variable }.count(examples),
  )
}

// If each part counts the examples that have one name, the parts add up to the whole.
pub proof fn parts_add_up<T: Exact, N: Exact>(
  examples: [T],
  names: [N],
  name_of: fn(T) -> N,
  is_in_whole: fn(T) -> Bool,
  part: fn(N) -> Int,
) {
  require are_distinct(names)
  require every name in names {
    part(name) == examples.count(example => is_in_whole(example) and name_of(example) == name)
  }

  claim names.sum(part)
    == examples.count(example => is_in_whole(example) and names.has(name_of(example)))

  if names.size > 0 {
    parts_add_up(examples, names[..names.size - 1], name_of, is_in_whole, part)
  }
}
