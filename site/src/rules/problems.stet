// The mistakes that a transcript or an excerpt can have, and what to tell someone about each.
import ./tokens { Kind, Token }

pub table Flaw     | title: Str                                      | advice: Str {
  unanswered       | "This overlap has no partner"                   | "Bracket what someone else said just then, on the next line. For three voices, begin each with [#1."
  crossed          | "These overlaps cross"                          | "Lining this one up would put someone's words out of order. Check its # number."
  unclosed_overlap | "This [ is never closed"                        | "Add a ] where the overlap ends."
  unopened_overlap | "This ] closes nothing"                         | "Add a [ where the overlap begins."
  unclosed_note    | "This (( is never closed"                       | "Add )) where the note ends."
  unopened_note    | "This )) closes nothing"                        | "Add (( where the note begins."
  broken_tag       | "This tag can't be read"                        | `It isn't counted until it's written like {ING=in}. If its variant has spaces, join the words, as in be-like.`
  no_speaker       | "Nobody is named on this line"                  | "Begin it with a name and a colon."
  cut_off          | "This overlap's partner is outside the excerpt" | "Quote its partner's line too."
}

// `start` and `end` count bytes from the beginning of the line.
pub data Problem { line: Int, start: Size, end: Int, flaw: Flaw }

// How the page and the aligned text both list a problem.
pub fn Problem.headline(self) -> Text { "Line {@line}: {@flaw.title}." }

pub fn problem_at(line: Int, token: Token, flaw: Flaw) -> Problem {
  Problem { line, start: token.start, end: token.end(), flaw }
}

// Whether the token at `at` has this flaw. Each [ or (( needs the next mark of its kind to close
// it, and each ] or )) needs the previous one to open it.
pub spec fn has_flaw(tokens: [Token], at: Int, flaw: Flaw) -> Bool {
  require 0 <= at < tokens.size

  (kind, before, after) = (tokens[at].kind, tokens[..at], tokens[at + 1..])
  match flaw {
    :unclosed_overlap =>
      kind is :overlap_start(_) and after.first_where(is_bracket)?.kind is not some(:overlap_end)
    :unopened_overlap =>
      kind is :overlap_end and before.last_where(is_bracket)?.kind is not some(:overlap_start(_))
    :unclosed_note =>
      kind is :note_start and after.first_where(is_note_mark)?.kind is not some(:note_end)
    :unopened_note =>
      kind is :note_end and before.last_where(is_note_mark)?.kind is not some(:note_start)
    :broken_tag => kind is :broken_tag
    :unanswered | :crossed | :no_speaker | :cut_off => false
  }
}

spec fn is_bracket(token: Token) -> Bool { token.kind is :overlap_start(_) | :overlap_end }

spec fn is_note_mark(token: Token) -> Bool { token.kind is :note_start | :note_end }

pub spec fn has_flag(problems: [Problem], line: Int, start: Size, flaw: Flaw) -> Bool {
  any problem in problems {
    problem.line == line and problem.start == start and problem.flaw == flaw
  }
}

pub spec fn flags_strays(problems: [Problem], line: Int, tokens: [Token]) -> Bool {
  every at, token in tokens {
    every flaw: Flaw {
      if has_flaw(tokens, at, flaw) { has_flag(problems, line, token.start, flaw) }
    }
  }
}

pub spec fn is_stray(problem: Problem, line: Int, tokens: [Token]) -> Bool {
  problem.line == line and any at, token in tokens {
    token.start == problem.start and has_flaw(tokens, at, problem.flaw)
  }
}

// The problems that show without looking at any other line.
pub fn problems_within(line: Int, tokens: [Token]) -> List<Problem> {
  claim flags_strays(result, line, tokens)
  claim every problem in result { is_stray(problem, line, tokens) }

  var problems = unbalanced(line, tokens, :overlap) + unbalanced(line, tokens, :note)
  for token in tokens {
    if token.kind is :broken_tag { problems.push(problem_at(line, token, :broken_tag)) }
  }

  problems
}

table Brackets | unclosed: Flaw    | unopened: Flaw {
  overlap      | :unclosed_overlap | :unopened_overlap
  note         | :unclosed_note    | :unopened_note
}

type Side = start | end

table side(brackets: Brackets, kind: Kind) -> Side? {
  :overlap | :overlap_start(_) => :start
  :overlap | :overlap_end      => :end
  :note    | :note_start       => :start
  :note    | :note_end         => :end
  _        | _                 => none
}

// Brackets don't nest, so a start has to be followed by an end, and an end has to follow a start.
fn unbalanced(line: Int, tokens: [Token], brackets: Brackets) -> List<Problem> {
  claim every at, token in tokens {
    every flaw in [brackets.unclosed, brackets.unopened] {
      if has_flaw(tokens, at, flaw) { has_flag(result, line, token.start, flaw) }
    }
  }

  claim every problem in result { is_stray(problem, line, tokens) }

  var problems = List<Problem>()
  for at, token in tokens {
    match side(brackets, token.kind) {
      some(:start) if first_side(brackets, tokens[at + 1..]) != :end =>
        problems.push(problem_at(line, token, brackets.unclosed))
      some(:end) if last_side(brackets, tokens[..at]) != :start =>
        problems.push(problem_at(line, token, brackets.unopened))
      else => {}
    }
  }

  problems
}

fn first_side(brackets: Brackets, tokens: [Token]) -> Side? {
  mark = try tokens.first_where(token => side(brackets, token.kind) is not none)
  side(brackets, mark.kind)
}

fn last_side(brackets: Brackets, tokens: [Token]) -> Side? {
  mark = try tokens.last_where(token => side(brackets, token.kind) is not none)
  side(brackets, mark.kind)
}
