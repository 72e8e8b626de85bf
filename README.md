# Crosstalk

Crosstalk is a web page for researchers who transcribe people talking over one another. You type a
conversation with a few marks, and the page sets it out like a musical score, with simultaneous
words above each other. It also counts the pronunciations that you tag, for each speaker, in one
conversation or across a whole study. There's no server, and conversations stay in your browser.

## Getting started

The page is written in Stet, whose pages are experimental, and it has only been tried in Chromium.
With Stet and Node 22.15 or later, run this in the project's folder, and open http://127.0.0.1:8080.

    stet run --watch

The page opens on a sample. Choose Conversations, then "New conversation", and paste in these lines.

```
Dee: so I'm [walkin'{ING=in} home] (0.6)
Al: [no car{R=ah?}]
Dee: no, it's leakin'{ING=in}
Al: I was driving{ING=ing}
```

The transcript numbers the lines, and lines up the two overlapping voices. If you drag a divider or
the width slider, the speakers wrap together.

```
1  Dee: so I'm [walkin' home] (0.6)
2  Al:         [no car]

3  Dee: no, it's leakin'
4  Al:  I was driving
```

Counts now has this table for the variable ING, with a bar for each row's shares. Al's "car" has a
question mark in its tag, so it isn't counted, and is listed under "Uncertain (1)" instead.

| Speaker | in | ing | Total |
|-|-|-|-|
| Dee | 2 | 0 | 2 |
| Al | 0 | 1 | 1 |
| Everyone | 2 | 1 | 3 |

Click Dee's count of "in", and Examples lists walkin' and leakin' among the words round them. Click
an example to see its line. To edit a line, click its number or double-click one of its words.
Export copies, prints or downloads your work, and Study counts all your conversations together.

These are all the marks.

| Type | For |
|-|-|
| `Dee: …` | A turn |
| `[words]` | An overlap, whose partner is on the next line |
| `[#1 words]` | An overlap of three or more voices, or to say which one you mean |
| `(0.8)`, `(.)` | A pause in seconds, and one that's too short to time |
| `((laughs))` | A note |
| `walkin'{ING=in}` | An example of the variant "in" of the variable ING |
| `walkin'{ING=in?}` | An uncertain example |

## What's proved and what's only tested

For any conversation, at any width from 20 to 240 columns, it's proved that:

- paired overlaps begin in the same column, and an unmatched mark is flagged;
- each speaker's words all appear, once and in order, in the transcript and in an excerpt's lines;
- each tag counts once, unless it's listed as uncertain, and a count leads to just its own examples;
- a study's counts are the sums of its conversations' counts, however its rows are grouped.

The proofs follow the typed text as far as the transcript's rows and the counts, with these gaps.

- **Showing and saving are only tested.** That covers the screen, paper, the clipboard, files and
  the browser's storage, and passing on what you chose, such as a width, a line number or a tick.
- **Some of the reading is only tested:** whether a line has a name or is a line of notes, what a
  name or a tag says, which word a tag belongs to, whether a tag is broken, a mark's number, where
  an overlap ends, and telling `((` from speech.
- **The page could still stop with an error.** It's proved that reading and laying out a
  conversation never go on forever, but indexes and sums that aren't proved safe are checked as the
  page runs.

The sections below give each subject's rules and limits. Most end by saying what's proved about that
subject, and the rest is left to the tests.

## Lines and speakers

- Lines are numbered as they were typed, so a number can be cited at any width. A blank line uses up
  a number, and a row that continues a line repeats its number faintly.
- Anything short before a line's first colon is a name, so a slip such as `Dea:`, or a line that
  begins `we:ll`, makes a new speaker. A doubled colon, as in `no::`, or one in a time such as
  `5:30`, is speech.
- A line has one speaker. A second name on it isn't flagged, even after a pasted line separator
  (U+2028).
- Names ignore case, by Unicode's general rules. Those don't suit Turkish, so `IŞIK` isn't `Işık`.
- In a name or a tag, but not in the talk, a curly `’` is read and shown as `'`. However, `‘`, `ʼ`
  and invisible characters such as a zero-width space stay distinct, so two speakers can look the
  same.
- A word or a broken tag that's wider than 20 columns may be split when it wraps.
- There's no right-to-left script. Overlaps in Arabic or Hebrew line up, but words run left to
  right.
- The strip above the transcript estimates time from the words' lengths and the timed pauses.

It's proved that each speaker's words stay in order, beside their own line's number and inside the
page's edge, that a name ends at its line's first colon, and that names which differ only in case
are one speaker. Where the spaces go, and how many columns a word takes, are only tested.

## Overlaps and flags

A *passage* is a stretch of lines in which each one after the first joins an overlap above it. Any
other line ends the passage, even a pause, unless it's blank, has only a name, or is a line of
notes.

- Square brackets always mark an overlap, so write `[inaudible]` as a note.
- Marks only pair within a passage. A plain `[` answers the earliest one of someone else's that's
  still waiting. A numbered one joins the latest overlap with that number, unless its speaker is
  already in it.
- If overlaps cross, lining them all up would reorder someone's words. So the words keep their
  order, and the marks that couldn't be lined up are flagged. An overlap that's only near them is
  kept.
- If two people both go on after an overlap without brackets, the earlier line goes first.
- A word such as `every[body]` is parted if the other speaker has words to say first, or if the page
  ends there.
- A long passage needs no numbers, and gets no warning. A forgotten partner can shift the plain
  pairs below it in its passage, and the flag then lands on the wrong mark. If "never" was left
  unanswered here, the page pairs it with "so" and "no" with "sure", and flags "home". Two such
  slips can cancel out, and leave no flag. Likewise, if C and D use `[#1` straight after A and B
  have, all four are lined up. So give each overlap its own number where it matters.

      A: I [never] said that
      B: you did [so]
      A: [no] I was at [home]
      B: [sure]

It's proved that marks pair by these rules, and that partners begin in one column and wrap together.
In rows that wrap together, words are only above each other if they overlap. That a crossing spares
nearby overlaps is only tested.

It's also proved that every `[` outside a tag is flagged, or level with one on another line. It's
only said to have no partner if it has none, and to cross if its passage can't have happened as it's
marked. Two people's neighboring lines that use no numbers are never both told that a partner is
missing. An unclosed `[` or `((`, a stray `]` or `))` and a broken tag are flagged, and sound ones
aren't. A line that names nobody is flagged too, but that's only tested.

## Lines of notes

A *line of notes* has no name, and nothing on it but closed notes, which may hold a pause but no
overlap mark.

- Marks pair just as they would if the line were blank.
- Inside a passage, it has its own row between its neighbors, just ahead of what's typed below it.
- A note never stands over speech, so it can leave that place when the passage wraps, if the line
  below is over as soon as one above begins. If one line opens with the overlap that the next ends
  with, and the note can't fit beside that, it goes just above both. It may also come early if
  overlaps cross.

## Words, tags and counts

- Every kind of space counts as one, even a no-break space or several in a row. A space, a pause, a
  note or `][` ends a word. A hyphenated word is one word.
- A dash (—, – or --) or an ellipsis (… or ...) parts two words for the Tag menu, a double-click, a
  caption and an example's word, but it gives a line no new place to wrap.
- Each tag is one example, so a word can have several. A tag belongs to the word that it touches,
  even across a dash that's joined to it. One that touches no word, as after a space, is counted
  with ∅ as its word, and isn't flagged.
- A tag counts for its line's speaker, even inside a note, and for "Unnamed" if the line has no
  name.
- Variables ignore case, and are shown in capitals, so even `æ` and `θ` become Æ and Θ. Variants
  keep their case, since phonetic alphabets tell N from n. A mistyped variant gets its own column.
- A variant is one word, such as `be-like`, and a space inside it breaks the tag. Spaces round it
  are fine, and so are phonetic brackets, as in `{ING=[ɪn]}`.
- A broken tag is flagged, and is neither counted nor listed. It's shown as typed, with a space for
  any tab.
- A *caption* under each tagged word gives its variant. If it would run into the next one, it steps
  down, and a line joins it to its word. At the page's edge it runs to the left. It's only cut short
  if it's wider than the page, which takes 30 letters or more.

It's proved that a tag ends at its first closing brace, and is one example, found on its own line.
It's in the uncertain list if it has a `?` or a full-width `？`, and otherwise in just one cell of
one table, whose totals add up. Cutting at dashes loses or reorders no letter or tag, and two
captions never take the same place. That a variant has none of Unicode's spaces is checked each time
a tag is read. The percentages and the words round an example are only tested.

## The cursor and the editor's buttons

- Clicking an example puts the cursor straight after its tag, without moving the focus, so the
  buttons act there. In a tall passage, or a transcript that's wider than its pane, the example can
  be left beyond the pane's edge.
- Clicking the strip above the transcript marks a line, and leaves the cursor where it is.
- Until the editor has been used, its cursor is on the last line. It goes back there whenever the
  editor's undo is lost, unless an example is being followed.
- The Tag menu changes only one word, which is the first that's selected. A cursor straight after a
  word or a tag is in that word, even if a note follows at once, and one between words goes by the
  word before. Tagging a later part of a hyphenated word never replaces an earlier part's tag.
- Pause, Note and Overlap never part a word from its tags, since a cursor or a selection's end
  that's between the last letter and the tags counts as after them. Empty brackets that go just
  before a tag with no word get a space after them, so that it stays ∅.
- Overlap and Note mark only the first line of a selection.

## Undo

- Undo and redo change only the field that has the focus, and only to a text that it has had. That
  rests on the browser's saying which field an undo is for.
- The only history is the browser's, which has one for all the fields, so **undo does nothing while
  the latest edit is another field's.** After typing a title or an age, the editor can undo what you
  type next, but nothing earlier until that title or age has been undone in its own field. Redo
  likewise waits its turn, and typing in any field ends it. Typing in a dialog stops counting once
  that's closed.
- The editor's undo is lost on a reload, on switching conversations, when another tab changes the
  text, and when the window crosses 760 pixels, as a phone's does when it's turned. A detail's is
  lost when another tab changes its value, and the title's on going to the study too.
- There's no bin, but deleting a conversation or removing a detail can be undone for ten seconds. A
  conversation comes back with its tick, and a detail with its values. If a detail's name has been
  taken by then, it comes back as, say, "Age 2".

## Saving, exporting and printing

- Conversations are saved as you type, and the page warns you if the browser's storage is full. The
  sample is only saved, and so only in the study, once it's been edited.
- Copying an excerpt, or setting anything in the study, changes no conversation.
- Each tab keeps to its own conversation until that's deleted. If two tabs edit one at the same
  moment, the later save wins.
- To back up or share a conversation, export it as it was typed. "Open a file" reads that again, and
  refuses a file that isn't UTF-8. An aligned transcript is no backup, since it opens with no tags,
  and with speakers such as "2 Dee".
- If anything is flagged, the aligned text ends with "Things to fix:" and a line for every flag, in
  the page's order.
- In the CSV files of the counts and the examples, a variant such as `-s`, `@` or `+` has a `'`
  before it, so that a spreadsheet won't run it. A statistics program sees that `'` too.
- Every word and mark can be read on a printout, with backgrounds on or off, and what's flagged is
  in a box. It leaves out any open dialog, and keeps the screen's columns, so a very wide window
  with Fit gives very small type.

It's proved that the aligned text has every flag's line number and title. The compiler checks that
only the editor and the top bar's controls for conversations call the code that saves or deletes
one. That the editor doesn't save while it's out of sight is only tested.

## Excerpts

"Copy an excerpt…", in a conversation's Export menu, asks for a first and a last line. Both start at
the cursor's line, or at the first line of a selection. It copies that stretch as aligned text, at
the transcript's width.

- Lines keep their numbers and names, and their words wrap and stand where they do in the
  transcript. So an excerpt that begins inside a passage may be indented.
- The margins are only as wide as the excerpt needs, and it neither begins nor ends with a blank
  line.
- "Things to fix:" lists the flags of its own lines, if there are any.
- An excerpt may cut an overlap in two. A `[` that's left with no partner is flagged with "This
  overlap's partner is outside the excerpt", and keeps a blank line on each side, so that it isn't
  read as the next row's partner. If two of three voices are quoted, they're level, and get no flag.
- It's refused, with the reason, if either number isn't a whole number from 1 to the editor's last
  line, if the first is after the last, or if those lines have nothing to show. A line with only a
  name has nothing to show, and takes no room in the margin. A refusal keeps what was typed, and
  neither a refusal nor cancelling touches the clipboard.
- If the conversation is deleted in another tab, the dialog stays open, and copies from whichever
  has taken its place.

It's proved that an excerpt's rows have just its own lines' words, with their numbers and names, and
that it's refused in just those cases. Partners stay level, each `[` is level with another or
flagged, and its text lists its own lines' flags and is given no others. The rest of turning its
rows into text, a refusal's reason, and that a partner is only called outside if it is, are only
tested.

## The study

Study, in the top bar, counts the saved conversations together.

- **Conversations** are listed by title, each with a tick and its number of things to fix. Only
  ticked ones count. Two get a warning, and still count, if they have the same text and it isn't
  blank, or the same title in any case, even a blank one.
- **Speakers** are matched by name, so two people need different names. Each is spelled as in the
  first ticked conversation that has them. "Unnamed" is a speaker like any other, even in the files,
  and includes anyone who's typed as `Unnamed:`. Untick a speaker, such as the interviewer, and they
  give the study no row, column, table or example.
- **Details,** such as Age, have a value for each speaker. Values match whatever their case and
  outer spaces, and are spelled as for the first speaker who has one and isn't left out. A detail's
  name can't be blank, or repeat another's or a column's in the files.
- **Each variable has a table,** in the order that they're first tagged, with rows by speaker or by
  one detail. The row "Not given" is only there if it has a speaker, and is in italics, unlike a
  value that's typed that way. Percentages are whole, with halves rounded up. Click a count to list
  its examples, and an example to open its conversation. The study's address ends in `#study`, so
  Back returns to it.
- **Alphabetical order** ignores accents and case, and puts "Talk 9" before "Talk 10".
- **Export** gives the study's counts and examples as CSV files. They're always by speaker, and end
  with a column for each detail. They have everything, where a printout has only what fits its
  panes.
- **Ticks, details and who's left out** are kept in the browser, even for a speaker who drops out of
  the list, and they reach its other tabs. They're in no backup, since the CSV files can't be opened
  again. The table, the grouping and the count that are chosen belong to the tab, and start over on
  a reload.

It's proved that each of a speaker's counts is the sum of those in the ticked conversations' own
tables. Someone who's left out has no example in the study, and its number of left-out examples is
right. Each counted example is in just one column, and in its speaker's row or the row for their
value. The rows add up to "Everyone" however they're grouped, and a count leads to just its own
examples. Adding, renaming or restoring a detail never gives it a blank or taken name, and a
restored one has its values. That the study has each conversation's latest text, and which names and
values match, are only tested.

## Speed

- Each key press reads the whole conversation again, which took over a tenth of a second for an hour
  of talk (1,500 lines) on a modest machine. The time for one passage grows with its square, and
  1,500 overlaps in a row took up to a second. A file over 250 KB is only opened if you insist.
- A study reads every conversation when it's first shown, and after that only those that have
  changed. With 40 hours of talk, the first showing took about four seconds, a tick or a regrouping
  about a third of one, and typing was as fast as with no study.

## For programmers

    stet test            # needs Chromium
    stet test --scripts  # also prints the page and reads the PDF, and needs Python 3.10 or later
    stet prove
    stet release         # writes the site to site/dist

The code is in site/src, with its tests beside it.

- **rules/** has no vars or views. Text goes through `tokens`, `pieces`, `lines`, `pairing`, `bars`,
  `wrap` and `systems`, in that order. `transcript` and `score` join those steps, and have most of
  the claims above. `word_ends` says where a word ends, for an example's `context`, the `captions`,
  and the `words` that the buttons' `edits` act on. `tally` counts a conversation. For a study,
  `digest` keeps what's needed of each conversation, `study` joins those by the `settings`, and
  `groups` makes the tables. `groups` counts apart from `tally` on purpose, since the proofs compare
  the two. Files that end in `_proofs` have the lemmas.
- **state/** has the vars. `findings` has a conversation's counts and examples, and `study_findings`
  has the study's. Each has its own `choice` of what's showing.
- **views/** draws the page. The study is in views/study, and views/shared has the parts that it
  shares with a conversation.

The widest tests are rules/read_back.tests, which reads made-up conversations' exported text back at
random widths, and rules/model.tests and rules/study_model.tests, which compare with slow models.
Page tests run in Chromium, and share the steps in helpers.tests.

The page uses Stet's look, panes, data tables, tabs, menus, dialog, toasts, tooltips, icons and file
button. Four parts that might have fitted were left. code_view's `CodeField` doesn't wrap lines or
know these marks, and a turn is often a paragraph long. widgets/shortcuts had nothing to do, since
each mark is only a key or two to type. The data table's grid edits a row's fixed fields behind a
cell cursor, where details come and go, and plain fields are easier on a phone. extra/undo steps
back through a whole value, so undoing a detail's removal would also take back what was set since.
