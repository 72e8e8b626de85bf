// The mistakes that a transcript can have, and what to tell someone about each.
import ./tokens { Kind, Token }

pub table Flaw     | title: Str                     | advice: Str {
  unanswered       | "This overlap has no partner"  | "Bracket what someone else said just then, on the next line. For three voices, begin each with [#1."
  crossed          | "These overlaps cross"         | "Lining this one up would put someone's words out of order. Check its # number."
  unclosed_overlap | "This [ is never closed"       | "Add a ] where the overlap ends."
  unopened_overlap | "This ] closes nothing"        | "Add a [ where the overlap begins."
  unclosed_note    | "This (( is never closed"      | "Add )) where the note ends."
  unopened_note    | "This )) closes nothing"       | "Add (( where the note begins."
  broken_tag       | "This tag can't be read"       | `It isn't counted until it's written like {ING=in}.`
  no_speaker       | "Nobody is named on this line" | "Begin it with a name and a colon."
}

// `start` and `end` count bytes from the beginning of the line.
pub data Problem { line: Int, start: Size, end: Int, flaw: Flaw }

pub fn problem_at(line: Int, token: Token, flaw: Flaw) -> Problem {
  Problem { line, start: token.start, end: token.end(), flaw }
}

// The problems that show without looking at any other line.
pub fn problems_within(line: Int, tokens: [Token]) -> List<Problem> {
  var problems = unbalanced(line, tokens, :overlap) + unbalanced(line, tokens, :note)
  for token in tokens {
    if token.kind is :broken_tag { problems.push(problem_at(line, token, :broken_tag)) }
  }

  problems
}

table Brackets | unclosed: Flaw    | unopened: Flaw {
  overlap      | :unclosed_overlap | :unopened_overlap
  note         | :unclosed_note    | :unopened_note
}

type Side = start | end

table side(brackets: Brackets, kind: Kind) -> Side? {
  :overlap | :overlap_start(_) => :start
  :overlap | :overlap_end      => :end
  :note    | :note_start       => :start
  :note    | :note_end         => :end
  _        | _                 => none
}

// Brackets don't nest, so a start has to be followed by an end, and an end has to follow a start.
fn unbalanced(line: Int, tokens: [Token], brackets: Brackets) -> List<Problem> {
  marks = tokens.filter(token => side(brackets, token.kind) is not none)
  sides = marks.filter_map(mark => side(brackets, mark.kind))

  var problems = List<Problem>()
  for at, mark in marks {
    if sides[at] is :start and sides.get(at + 1) != :end {
      problems.push(problem_at(line, mark, brackets.unclosed))
    } else if sides[at] is :end and sides.get(at - 1) != :start {
      problems.push(problem_at(line, mark, brackets.unopened))
    }
  }

  problems
}
