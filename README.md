# Crosstalk

A page for transcribing people who talk over one another. You type a conversation with a few marks.
It's set out like a musical score, with simultaneous words above each other, and the pronunciations
that you tag are counted for each speaker, in one conversation or across a whole study. There's no
server, and conversations stay in your browser.

It's written in Stet, whose pages are experimental. It has only been tried in Chromium.

    stet run --watch    # serves it at http://127.0.0.1:8080, and needs Node 22.15 or later
    stet test           # needs Chromium too
    stet test --scripts # also prints the page, and needs Python 3.10 or later
    stet prove
    stet release        # writes the site to site/dist

## Using it

    Dee: so I'm [walkin'{ING=in} home] (0.6)       1  Dee: so I'm [walkin' home] (0.6)
    Al: [no car{R=ah?}]                            2  Al:         [no car]

| Type | For |
|-|-|
| `Dee: …` | A turn |
| `[words]` | An overlap, whose partner is on the next line |
| `[#1 words]` | An overlap of three or more voices, or to say which one you mean |
| `(0.8)`, `(.)` | A pause in seconds, and one that's too short to time |
| `((laughs))` | A note |
| `walkin'{ING=in}` | An example of the variant "in" of the variable ING. A variant is one word |
| `walkin'{ING=in?}` | An uncertain example |

Drag a divider or the width slider, and the speakers wrap together. Click a count to list its examples,
and an example to see its line. That also puts the editor's cursor straight after its tag, without
moving the focus, so the buttons act there. Click a line's number, or double-click a word, to edit it.
Export gives the aligned text, a printout, CSV files of the counts and the examples, and the
conversation as it was typed, which is the way to back one up or share it. If anything is flagged, the
aligned text ends with "Things to fix:" and a line for every flag, in the page's order.

## Quoting an excerpt

"Copy an excerpt…", in a conversation's Export menu, asks for a first and a last line, which both
start at the editor's cursor. It copies that stretch as aligned text, at the transcript's width.

- Lines keep their numbers, and names are spelled as in the transcript. The margins are only as wide
  as the excerpt needs, and it neither begins nor ends with a blank line.
- "Things to fix:" lists the flags of its own lines, if there are any.
- It's refused, with the reason, if either number isn't a whole number from 1 to the editor's last
  line, if the first is after the last, or if those lines have nothing to show. What was typed is
  kept, and so is what's on the clipboard.
- **An excerpt may cut an overlap in two.** Just the lines that were asked for are copied, paired and
  placed as in the transcript. A `[` that's left with no partner gets "This overlap's partner is
  outside the excerpt" under "Things to fix:", since an unmatched mark is always flagged. If two of
  three voices are quoted, they're level, and get no flag.

## Counting a study

Study, in the top bar, counts the saved conversations together.

- **Conversations** are listed by title, each with a tick and its number of things to fix. Only ticked
  ones count. Those that share a title, or the same text unless it's blank, get a warning and still
  count.
- **Speakers** are matched by name across the conversations, and spelled as in the first ticked one
  that has them. Untick a speaker, such as the interviewer, and their examples are in no table, list
  or file of the study.
- **Details,** such as Age, have a value for each speaker. Values match whatever their case and outer
  spaces, and are spelled as for the first speaker who has one and isn't left out. A detail's name
  can't be blank, or repeat another's or a column's in the files. Removing one can be undone for ten
  seconds.
- **Each variable has a table,** with rows by speaker or by one detail. Percentages are whole, with
  halves rounded up. Click a count to list its examples, and an example to open its conversation.
- **Export** gives the study's counts and examples as CSV files. They're always by speaker, and end
  with a column for each detail.

Ticks, details and who's left out are kept in the browser, and reach its other tabs. A speaker who
drops out of the list keeps their settings, and undoing a conversation's deletion restores its tick.

## The rules that it keeps

The proofs follow the typed text as far as the transcript's rows and the counts, at any width from 20
to 240 columns. Most are stated on `Transcript`, `Transcript.read` and `score_of`. These gaps apply to
every rule:

- **Showing and saving are only tested.** That covers what's on the screen, on paper, on the clipboard,
  in a file or in the browser's storage, unless a rule says otherwise. It also covers passing on what
  you chose, such as a width, a line number or a tick.
- **Some of the reading is only tested:** whether a line has a name or is a line of notes, what a name
  or a tag says, which word a tag belongs to, whether a tag is broken, a mark's number, where an
  overlap ends, and telling `((` from speech. It's proved that a name ends at its line's first colon,
  and a tag at its first closing brace.
- **The page could still stop with an error.** It's proved that reading and laying out a conversation
  never go on forever. Indexes and sums that aren't proved safe are checked as the page runs.

A *passage*, below, is a stretch of lines that are joined by overlaps.

**Paired overlaps begin in the same column at every page width.**
- Proved: marks are paired as the next section says, and partners begin in one column and wrap
  together. If a passage's overlaps cross, any mark that isn't lined up is flagged. No word passes the
  page's edge. In rows that wrap together, words are only above each other if they overlap.
- Only tested: how many columns a word takes, that a crossing spares the passage's other overlaps, and that
  adding or removing a line of notes changes no pair.

**An unmatched mark is flagged.**
- Proved: every `[` outside a tag is flagged, or level with one on another line. It's only said to have
  no partner if it has none, and to cross if its passage can't have happened as it's marked. Two people's
  neighboring lines that use no numbers are never both told that a partner is missing. An unclosed `[`
  or `((`, a stray `]` or `))` and a broken tag are flagged, and sound ones aren't.
- Only tested: flagging a line that names nobody.

**Every flag is in the aligned text.**
- Proved: the text has each flag's line number and title.
- Only tested: that they come at its end, in order, with a line for each.

**Each speaker's words stay in order.**
- Proved: the rows have all that each speaker says, once and in order, beside its own line's number.
  Cutting words apart at dashes loses or reorders no letter or tag. Names that differ only in case are
  one speaker, by Unicode's general rules, which don't suit Turkish.
- Only tested: where the spaces between words go.

**Every tagged example counts once, and uncertain ones are listed separately.**
- Proved: each tag in the transcript is one example, of its line's speaker. It's in the uncertain list
  if it has a `?` or a full-width `？`, and otherwise in just one cell of one table. The totals add up,
  a count leads to just the examples that it counts, and each example is found on its own line.
- Only tested: the percentages, and the words shown round an example.

**No variant has a space in it.** That's checked each time a tag is read, for all of Unicode's spaces.

**An excerpt has all the words of each line that it quotes, once and in order, beside that line's
number.**
- Proved: its rows have those words, under the right names, and no other line's. It's refused in just
  the cases given above. Partners that are level in the transcript stay level, and each `[` is level
  with another or flagged. Its text lists its own lines' flags, and it's given no other line's.
- Only tested: the rest of turning its rows into text, which reason a refusal gives, and that a partner
  is only called outside if it is.

**A speaker's count in the study is the sum of their counts in the ticked conversations' own tables,
unless they're left out.**
- Proved: that holds for each variant and for the total. The study has no example of someone who's
  left out, and its number of left-out examples is right.
- Only tested: that the study has the latest text of every saved conversation, and which names match.

**However a study's rows are grouped, each counted example is in just one.**
- Proved: it's in one column, and in its speaker's row or the row for their value of the detail. The
  rows add up to "Everyone", whose counts don't depend on the grouping. A count leads to just the
  examples that it counts.
- Only tested: that every variable gets a table, which values match, how rows are spelled and ordered,
  their numbers of speakers, the percentages and the uncertain list.

**No two columns of a study's file share a name.**
- Proved: adding, renaming or restoring a detail never gives it a blank name or one that's taken, and a
  restored one has its values.
- Only tested: that a good name is accepted.

**Copying an excerpt, or setting anything in the study, changes no conversation.**
- Checked by the compiler: only the editor and the top bar's controls for conversations call the code
  that saves or deletes one.
- Only tested: that the editor doesn't save while it's out of sight, that the transcript and the counts
  are the same after copying, and that a refusal or cancelling leaves the clipboard alone.

**The Tag menu changes only the word that's chosen,** and Pause, Note and Overlap never come between a
word and its tags. That's only tested, as is putting the cursor at an example that's clicked.

**Every word and mark of the transcript can be read on its printout,** with backgrounds on or off, and
what's flagged is in a box. That's only tested: test/printout.py prints from Chromium, and reads the PDF.

**Undo and redo change only the field that has the focus, and only to a text that it has had.** That's
only tested, in state/undo.tests, and rests on the browser's saying which field an undo is for.

Of the captions under tagged words, it's only proved that two never take the same place. Nothing is
proved about where a note's row comes, the bands behind overlaps or the strip above the transcript.
These are the main tests:

- rules/read_back.tests makes up conversations with every kind of mark, and with wide, accented and
  very long words, and reads the exported text back at random widths. It also compares each of their
  excerpts with the transcript, cut down by a slow model.
- rules/model.tests compares what's paired and flagged with a slow model of the rules below.
- rules/transcript.tests checks that a note's row is between its neighbors, in passages of any shape.
- rules/words.tests parts words in every way, and checks which one each tag, example and button gets.
- rules/sizes.tests reads conversations with thousands of overlaps in one turn or one passage.
- rules/study_model.tests compares made-up studies' tables, lists and files with a slow model.
- views/study has page tests of the study, on a desk and a phone, in two tabs, and with 40
  conversations of 1,500 lines.
- views/system.tests measures that captions are whole and cover nothing, on a desk, a phone and paper.
- Page tests in Chromium read back the transcript, the tables and the lists, and measure that paired
  brackets are at the same pixel. They also try undo and deletion in two tabs, and restoring a backup.

## What the brief left open

- Lines are numbered as they were typed, so a number can be cited at any width. A row that continues
  a line repeats its number faintly, and a blank line uses up a number.
- Marks only pair within a passage, in which each joins an overlap above it. Any other line ends
  the passage, even a pause, unless it's blank, has only a name, or is a line of notes. That's a line
  with no name, and nothing on it but closed notes with no overlap mark in them. A pause may be
  inside such a note. Marks pair just as they would if the line were blank.
- A line of notes inside a passage has its own row between its neighbors, in columns where nobody
  speaks, just ahead of what's typed below it. That can fail when the passage wraps, if the line below is
  over as soon as one above begins. So if one line opens with the overlap that the next ends with,
  and the note can't fit beside that, it goes just above both. A note may also come early in a passage
  whose overlaps cross.
- A plain `[` answers the earliest one of someone else's that's still waiting. A numbered one joins
  the latest overlap with that number, unless its speaker is already in it.
- If overlaps cross, lining them all up would reorder someone's words. The words keep their order,
  and the marks that couldn't be lined up are flagged. An overlap that's only near them is kept.
- If two people both go on after an overlap without brackets, the earlier line goes first.
- A doubled colon, as in `no::`, or one in a time such as `5:30`, is speech and doesn't end a name.
- Every kind of space counts as one, even a no-break space or several in a row. A pause, a note or
  `][` also ends a word.
- A dash (—, – or --) or an ellipsis (… or ...) parts two words for the Tag menu, a double-click, a
  caption and an example's word, but gives a line no new place to wrap. A tag that's straight after one
  belongs to the word before it, unless a space comes between them. A hyphenated word is one word, but
  tagging a later part never replaces an earlier part's tag.
- The Tag menu goes by the first word that's selected. A cursor straight after a word or a tag is in
  that word, even if a note follows at once. Between words, it goes by the one before.
- For Pause, Note and Overlap, a cursor or a selection's end that's between a word's last letter and its
  tags counts as after those tags. Empty brackets that go just before a tag with no word get a space
  after them, so that it stays ∅.
- Speakers and variables ignore case. Variants don't, since phonetic alphabets tell N from n.
- In a name or a tag, a curly `’` is read and shown as `'`. The words of the talk stay as typed.
- Each tag is one example, so a word can have several. One that touches no word is shown as ∅, and
  one on a line with no name is counted under "Unnamed". A broken tag is flagged, shown as typed, and
  neither counted nor listed.
- A tag with a space inside its variant is broken, so join the words, as in `be-like`. Spaces round a
  variant are fine, and so are phonetic brackets, as in `{ING=[ɪn]}`.
- A variant's caption is under its word. If it would run into the next one, it steps down, and a line
  joins it to its word. At the page's edge it runs to the left. It's only cut short if it's wider
  than the page, which takes 30 letters or more.
- A word or a broken tag that's wider than 20 columns may be split when it wraps.
- A tab in a broken tag is shown as a space.
- An excerpt's words wrap and stand where they do in the transcript, so one that begins inside a
  passage may be indented. Half of an overlap keeps a blank line on each side, so that it isn't
  read as the partner of the next row.
- An excerpt's numbers start at the first line of a selection. Until the editor has been used, its
  cursor is on the last line, and it goes back there whenever its undo is lost, unless an example is
  being followed. Clicking the strip above the transcript doesn't move it. A line with only a name has
  nothing to show, and takes no room in the margin.
- The strip above the transcript estimates time from the words' lengths and the timed pauses.
- Each tab keeps to its own conversation, until that's deleted. If two tabs edit one at the same
  moment, the later save wins.
- A study's alphabetical order ignores accents as well as case, and puts "Talk 9" before "Talk 10".
  Its tables are in the order that their variables are first tagged. Titles that differ only in case
  count as shared, and so do two blank ones.
- In a study, "Unnamed" is a speaker like any other, and is written so in its files. Anyone who's
  typed as `Unnamed:` is that speaker too.
- Someone who's left out gives a study no row, column or table. "Not given" is only there if it has a
  speaker, and is in italics, unlike a value that's typed that way.
- If a removed detail's name is taken before the removal is undone, it comes back as "Age 2".
- The study's address ends in `#study`, so Back returns to it from an example. The table, the grouping
  and the count that are chosen belong to the tab, and start over on a reload.
- The sample is only in the study once it's been edited, since that's when it's saved.

## Limits

- A long passage needs no numbers, and gets no warning. A forgotten partner can't disturb a
  later passage, but it can shift the plain pairs below it in its own, and the flag then lands on the
  wrong mark. If "never" was left unanswered here, the page pairs it with "so" and "no" with "sure",
  and flags "home". Two such slips can cancel out, and leave no flag. Likewise, if C and D use `[#1`
  straight after A and B have, all four are lined up. So give each overlap its own number where it
  matters.

      A: I [never] said that
      B: you did [so]
      A: [no] I was at [home]
      B: [sure]

- Speakers and variants aren't declared. Anything short before a line's first colon is a name, so
  `Dea:` for `Dee:`, `IŞIK` for `Işık`, or a line that begins `we:ll` makes a new speaker. A mistyped
  variant gets its own column.
- Two people need different names. A study takes every Dee for one speaker, in whichever conversation.
- Details are in no conversation's backup, and nor are ticks or who's left out. The study's CSV files
  have the values, but can't be opened again.
- A note never stands over speech, even where that would keep it between its neighbors.
- Only `’` is read as `'`. `‘` and `ʼ` stay distinct from it, so they make another speaker or variant.
- A word may be parted where an overlap begins inside it. In `every[body]`, that happens if the other
  speaker has words to say first, or if the page ends there.
- There's no bin and no history. A deletion can be undone for ten seconds. The editor's undo is the
  browser's, and is lost on a reload, on switching conversations, when another tab changes the text,
  and when the window crosses 760 pixels, as a phone's does when it's turned. A detail's is lost when
  another tab changes its value, and the title's on going to the study too.
- Chromium keeps one history for all the fields, so **undo does nothing while the latest edit is another
  field's.** After typing a title or an age, the editor can undo what you type next, but nothing
  earlier until that title or age has been undone in its own field. Redo likewise waits its turn, and
  typing in any field ends it. Typing in a dialog stops counting once that's closed.
- There's no right-to-left script. Overlaps in Arabic or Hebrew line up, but words run left to right.
- Each key press reads the whole conversation again, which took over a tenth of a second for an hour
  of talk (1,500 lines) on a modest machine. The time for one unbroken passage grows with its
  square, and 1,500 in a row took up to a second. A file over 250 KB is only opened if you insist.
- A study reads every conversation when it's first shown, and after that only those that have
  changed. With 40 of 1,500 lines, the first showing took about four seconds, a tick or a regrouping
  about a third of one, and typing was as fast as with no study.
- A printout of the study has only what fits its panes. Its files have everything.
- A printout keeps the screen's columns, and has no smallest type size. So a very wide window with Fit
  gives very small type.
- A clicked example can be left beyond its pane's edge, in a tall passage or a transcript that's
  wider than its pane.
- Overlap and Note mark only the first line of a selection.
- "Copy an excerpt…" stays open if its conversation is deleted in another tab, and then copies from
  whichever has taken its place.
- "Open a file" doesn't recognize an aligned transcript. That's no backup: it opens with no tags, and
  with speakers such as "2 Dee".
- In the CSV files, a variant such as `-s`, `@` or `+` is written with a `'` before it, so that a
  spreadsheet won't run it. A statistics program sees that `'` too.
- A tag inside a note counts, for the line's speaker or for "Unnamed".
- A tag with a space before it isn't flagged. It's counted with ∅ as its word.
- Invisible characters, such as a zero-width space, count in a name, so two speakers can look the same.
- A second name on a line isn't flagged, even after a pasted line separator (U+2028). The whole line is
  the first speaker's.
- A variable is shown in capitals, even a phonetic one, so `æ` and `θ` become Æ and Θ.
- Square brackets always mark an overlap, even in `[inaudible]`. Write that as a note.

## The code

site/src/rules has no vars or views. Text goes through `tokens`, `pieces`, `lines`, `pairing`, `bars`,
`wrap` and `systems`, in that order. `transcript` and `score` join those steps, `captions` places the
captions, `excerpt` cuts a stretch from the score, `tally` does the counting, and the files that end in
`_proofs` have the lemmas. `dashes` cuts laid-out pieces into words, and `words` finds a line's words for
the buttons' `edits`.
For a study, `digest` keeps what's needed of each conversation, `study` joins those by the `settings`,
and `groups` makes the tables, by speaker or by one of the `details`.
site/src/state has the vars, and site/src/views draws them.

It uses Stet's look, panes, data tables, tabs, menus, dialog, toasts, tooltips, icons and file
button. Four parts that might have fitted were left. code_view's `CodeField` doesn't wrap lines or
know these marks, and a turn is often a paragraph long. widgets/shortcuts had nothing to do, since
each mark is only a key or two to type. The data table's grid edits a row's fixed fields behind a cell
cursor, where details come and go, and plain fields are easier on a phone. extra/undo steps back
through a whole value, so undoing a detail's removal would also take back what was set since.
