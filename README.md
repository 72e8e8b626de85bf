# Crosstalk

A page for transcribing people who talk over one another. You type a conversation with a few marks.
It's set out like a musical score, with simultaneous words above each other, and the pronunciations
that you tag are counted for each speaker. There's no server, and conversations stay in your browser.

It's written in Stet, whose pages are experimental. It has only been tried in Chromium.

    stet run --watch    # serves it at http://127.0.0.1:8080, and needs Node 22.15 or later
    stet test           # needs Chromium too
    stet prove
    stet release        # writes the site to site/dist

## Using it

    Dee: so I'm [walkin'{ING=in} home] (0.6)       1  Dee: so I'm [walkin' home] (0.6)
    Al: [no car{R=ah?}]                            2  Al:         [no car]

| Type | For |
|-|-|
| `Dee: …` | A turn |
| `[words]` | An overlap, whose partner is on the next line |
| `[#1 words]` | An overlap of three or more voices, or to say which one you mean |
| `(0.8)`, `(.)` | A pause in seconds, and one that's too short to time |
| `((laughs))` | A note |
| `walkin'{ING=in}` | An example of the variant "in" of the variable ING. Any names will do |
| `walkin'{ING=in?}` | An uncertain example |

Drag a divider or the width slider, and the speakers wrap together. Click a count to list its
examples, and an example to see its line. Click a line's number, or double-click a word, to edit it.
Export gives the aligned text, a printout, CSV files of the counts and the examples, and the
conversation as it was typed, which is the way to back one up or share it.

## The rules that it keeps

**Paired overlaps begin in the same column at every page width.** It's proved that all the phrases of
an overlap begin at one spot, at any width from 20 to 240 columns, that no word passes the page's
edge, and that words are never above each other unless they overlap. It's also proved that only
marked phrases of different speakers are paired. Choosing the right partner is only tested.

**An unmatched mark is flagged.** It's proved that every `[` that's been read begins a marked phrase,
and that each of those is either lined up with a partner or flagged. It's only tested that good
pairs aren't flagged, and that a `[` with no `]`, a stray `]`, `((` or `))`, and a broken tag are.

**Each speaker's words stay in order.** It's proved that cutting a line into phrases, pairing them,
ordering them and wrapping them each keep every speaker's words, once each and in order. Turning
typed characters into words is only tested, and so is passing each step's result to the next.

**Every tagged example counts once, and uncertain ones are listed separately.** It's proved that each
tag that's been read is one example, credited to its line's speaker, and that it's in just one cell
of one table or else in the uncertain list. The rows, columns and tables add up to their totals, and
a count leads to as many examples as it says. Reading a tag's text and a speaker's name is only
tested, as are the percentages and the words shown round an example.

Nothing is proved about sorting wrapped words into rows, or about what's drawn, saved or exported.
Tests make up conversations and read the rows back at random widths. Page tests in Chromium read
back the tables and lists, and measure that paired brackets are at the same pixel.

## What the brief left open

- Lines are numbered as they were typed, so a number can be cited at any width. A row that continues
  a line repeats its number faintly, and a blank line uses up a number.
- Marks only pair within a run of lines in which each joins an overlap above it. So a forgotten
  partner is flagged where it is, and doesn't shift the pairs below. Any other line that isn't blank,
  even a pause or a note, ends the run.
- A plain `[` answers the earliest one of someone else's that's still waiting. A numbered one joins
  the latest overlap with that number, unless its speaker is already in it.
- If overlaps cross, lining them all up would reorder someone's words. The words keep their order,
  and the marks that couldn't be lined up are flagged.
- If two people both go on after an overlap without brackets, the earlier line goes first.
- Speakers and variables ignore case. Variants don't, since phonetic alphabets tell N from n.
- Each tag is one example, so a word can have several. One that touches no word is shown as ∅, and
  one on a line with no name is counted under "Unnamed". A broken tag is flagged and isn't counted.
- A word that's wider than 20 columns may be split when it wraps.
- The strip above the transcript estimates time from the words' lengths and the timed pauses.
- If two tabs edit one conversation at the same moment, the later save wins.

Words always run left to right, so it doesn't suit Arabic or Hebrew script. Each key press reads the
whole conversation again, which took over a tenth of a second for an hour of talk (1,500 lines) on a
modest machine. A file over 250 KB is refused.

## The code

site/src/rules has no vars or views. Text goes through `tokens`, `pieces`, `lines`, `pairing`, `bars`,
`wrap` and `systems`, in that order, and `tally` does the counting. site/src/state has the vars, and
site/src/views draws them.

It uses Stet's look, panes, data tables, tabs, menus, dialog, toasts, tooltips, icons and file
button. Two parts that might have fitted were left. code_view's `CodeField` doesn't wrap lines or
know these marks, and a turn is often a paragraph long. widgets/shortcuts had nothing to do, since
each mark is only a key or two to type.
