# Reviews

## 2027-01-09, of d7c37d0

Three bugs were found, all seen in the built page, in Chromium, with real keys and clicks.

### Bugs, worst first

**1. Ctrl+Z in the study changes a conversation that's out of sight, and saves it.**

1. Choose "New conversation", and paste these lines into the editor.

       Dee: walkin'{ING=in}
       Al: talking{ING=ing}

2. Click Study, untick Al, and press Ctrl+Z once, as if to take that back.

The conversation should be as it was. README.md says that nothing set in the study changes a
conversation's text, and the study shows no editor.

Instead the paste is undone, so the conversation is empty, and it's still empty after a reload. Nothing
says that its text has changed. Redo brings it back if that's pressed at once, but not once anything
else has been typed, such as a detail's name.

- The same happens on pressing Ctrl+Z after "Remove Age", and Age isn't restored. It also happens on
  pressing it too many times in a detail's field.
- If the lines were typed, one press takes off the last `}`. That's easy to miss, and Al's count goes
  from 1 to 0.
- In a window 360 pixels wide, Ctrl+Z on the Counts tab also undoes the hidden editor's last edit.

**2. After Ctrl+Z in a dialog, the editor's undo deletes the wrong text.**

1. In a new conversation, paste `Dee: one` with its line break, and then paste `Al: two`.
2. Open "Copy an excerpt…", press Ctrl+Z, and cancel. The text looks unchanged.
3. Click in the editor, and press Ctrl+Z.

That should take back the latest edit, and leave `Dee: one`, as it does if no key is pressed in step 2.

Instead it deletes Dee's line and leaves `Al: two`, which is saved. One redo then gives
`Al: twoDee: one`, and a second gives the original. If the lines were typed, undo eats them from the
middle, as in `Al: wo` and then `Al:wo`. The same happens if step 2's Ctrl+Z is pressed in "How to
type", or while the editor's pane is shut.

**3. The Pause button parts a word from its tag.**

Type `Dee: so I'm walkin'{ING=in} home`, double-click "walkin'" in the transcript, and click Pause.

The pause should follow the tagged word, as in `walkin'{ING=in} (0.5) home`. Adding a pause shouldn't
change which word is an example.

Instead the line becomes `Dee: so I'm walkin' (0.5) {ING=in} home`. The transcript reads
`walkin' (0.5) ∅ home`, the example's word is ∅, as for something left unsaid, and there's "nothing
to fix". The count stays right. A caret between any word and its tag does the same.

### For the owner to decide

Each of these was tried, may be deliberate, and gives no warning.

- **Should the CSV files keep a variant as it was typed?** `{BE=-s}`, `{V=@}` and `{V=+}` are written
  as `'-s`, `'@` and `'+`. That stops a spreadsheet from running them, but a statistics program gets
  variants that the page never showed. README.md doesn't say so.
- **Should a tag inside a note count?** `Dee: hi ((not walkin'{ING=in}))` counts one for Dee, and a
  line of notes with a tag in it counts one for "Unnamed".
- **Should a tag that has a space before it be flagged?** `walkin' {ING=in}` is counted with ∅ as its
  word, just as a zero form is.
- **Should invisible characters count in a name?** `Dee:`, and `Dee:` with a zero-width space pasted
  before its colon, get two rows that look the same.
- **Should a second name on a line be flagged?** In `Dee: so Al: walkin'{ING=in}` the example is Dee's.
  So it is if a pasted line separator (U+2028) comes before `Al:`.
- **Should a variable keep its phonetic spelling?** `{æ=raised}` and `{θ=f}` give tables named (Æ) and
  (Θ).
- **Should `[inaudible]` be an overlap?** If the next speaker's line has `[name removed]`, the two are
  lined up as simultaneous speech.

README.md's limits on forgotten partners, a reused `[#1` and a line that begins like a name were tried
too. They do mislead without a flag, as it says, and the owner has already accepted the like.

### What else was tried, with nothing wrong found

- Sixty made-up conversations, with wide, accented and overlong words, at 20 to 120 columns. A
  separate script read back the aligned text, one excerpt of each, the counts and the brackets' pixels.
- Excerpts that cut an overlap, or a crossing, and ones made on a phone or with the editor's pane shut.
- A study in a second tab, while conversations were edited, opened twice, deleted and restored. Its two
  files, with commas and quotes in a detail, and its settings after a reload.
- Files with a byte order mark and CRLF, and one in UTF-16, which is refused.
- A file of 248 KB, a run of 1,500 overlapping lines, a turn with 5,000 tags and a table of 150
  variants. Each opened within four seconds, and a key press took about a second at most.
- Printing 1,500 lines, which drew all of their rows.
