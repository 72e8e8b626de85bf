# Reviews

Bugs 1 to 6 below have since been mended, and following an example now moves the cursor. The owner has
kept bug 7 and each of the other questions as they are, and README.md gives them under "Limits".

## 2027-01-09, second review, of 82f5336

This looked where the first review, below, didn't. The code hasn't changed since that one, so its bugs
are still open. Four more were found, all seen in the built page, in Chromium.

### Bugs, worst first

**4. Ctrl+Z in the editor erases the study's details, out of sight, and saves that.**

1. In a new conversation, paste these lines.

       Dee: walkin'{ING=in}
       Al: talking{ING=ing}

2. Click Study, add the detail Age, and type 65 for Dee and 42 for Al.
3. Go back to the conversation, click in the editor, and press Ctrl+Z twice.

The ages should stay. Undo in the editor is for the conversation's text, and README.md says that details
are kept.

Instead each press erases one speaker's age, while nothing on the screen changes, which invites another
press. Both are still gone after a reload, and details are in no backup. Redo brings them back if it's
pressed at once. It also happens in a different conversation, and on undoing past what was just typed.
This is bug 1 the other way round, so try both after mending either.

**5. A printout blanks out whatever is flagged, even spoken words.**

Print this with "Background graphics" off, which is Chromium's default.

    Dee: I [never] said that
    Al: my car{R=ah is parked far} away
    never again, she said

Every word and mark should be on the paper, as it is on the screen. README.md says that a broken tag is
"shown as typed".

Instead each flag is an empty red box. With ▢ for the box, the rows read `I ▢never] said that`,
`my car▢ away` and `▢ again, she said`. So "is parked far" and line 3's "never" can't be read. A stray
`]` goes too. It was seen in the PDF that Chromium prints, and the text is there if backgrounds are on.

**6. The Tag menu overwrites another word's tag, if a dash or dots are between the two.**

1. Paste these lines.

       Dee: my car{R=r}—her father
       Al: far{R=ah}

2. Double-click "her" in the transcript, and choose Tag, then "R = ah".

Dee's line should be `my car{R=r}—her{R=ah} father`, with one r and one ah, as it's counted if that's
typed by hand. "car" wasn't selected, so its tag shouldn't change.

Instead it becomes `my car{R=ah}—her father`. Dee has one ah and no r, so one example is lost and the
other has the wrong variant, with no warning.

- The same happens to the second word of `car{R=r}--never`, `car{R=r}...never` and `forty{R=r}-four`.
- With no tag there yet, selecting "car" in `the car—it is far` gives `the car—it{R=ah}`, and the
  example's word is listed as "car—it".

**7. Clicking an example can leave its line out of sight in the transcript.** This one is minor.

In a window whose page is 1366 by 650 pixels, as on a small laptop, paste three lines of `Kim: mm` and
then these. Click the one example.

    Dee: so [yes]
    Al: [no] but [wait]
    Jo: [what] I [said]
    Dee: [you] did [not]
    Al: [I] was [there]
    Jo: [where] by the [bus]
    Dee: [oh] walkin'{ING=in}

The transcript should show line 10, since README.md says to click an example to see its line. Instead
it shows the start of the run, and line 10 is below the pane's edge. Nor does it scroll sideways: with
the sample at 120 columns, in a window 360 pixels wide, "pourin'" and 16 other examples stay off to the
right.

### More of bug 3

With the caret straight after "car" in `car{R=ah}`, the Note button gives `car((laughs)){R=ah}`, once
the note is typed, and the example's word becomes "laughs". With the caret there in `car((laughs))`, the
Tag menu gives `car((laughs{R=ah}))`.

### For the owner to decide

Each of these was tried, and may be deliberate.

- **Should following an example move the editor's cursor?** README.md says that it doesn't, but its line
  is marked as the current one. In the sample, click the first example, on line 2, and choose "Mark as
  uncertain, or as certain". It's the "walkin'" on line 25 that becomes uncertain.
- **Should "Copy an excerpt…" close if its conversation is deleted in another tab?** It stays open, and
  Copy then copies those lines of whichever conversation has taken its place.
- **Should a printout have a smallest type size?** It keeps the screen's columns. With Fit, a window
  2,560 pixels wide has 216, and the type is under half the size that a 1,400-pixel one gives.
- **Should Overlap and Note work on several lines?** With words selected across two lines, Overlap
  brackets only the first line's.
- **Should "Open a file" recognize an aligned transcript?** It opens as a conversation with no tags, whose
  speakers are "2 Dee", "3 Marco" and so on. Someone could take that file for a backup.

### What else was tried, with nothing wrong found

- Two hundred random steps of ticking, leaving out, typing values, regrouping, editing, going Back, and
  removing and restoring a detail. After each, a separate script checked the table and one count's list.
- Deleting six conversations in a row, or two with one title, and undoing each.
- Returning to a tab that was frozen, or left for another site, after a second tab had edited its
  conversation. Typing in two tabs at once, in different conversations.
- Killing the browser a second after an edit, which lost nothing, and full storage, which gets a warning.
- Sixty conversations with 180 speakers, filling in 100 ages by keyboard, on a desk and a phone.
- Following examples through 1,000 lines, on a desk and an upright phone.
- Typing by an input method, and pasting a NUL, half an emoji, 200 accents on a letter and HTML. The
  editor's colored text took as many rows as its field, with tabs, Chinese, Arabic and emoji.

## 2027-01-09, of d7c37d0

Three bugs were found, all seen in the built page, in Chromium, with real keys and clicks.

### Bugs, worst first

**1. Ctrl+Z in the study changes a conversation that's out of sight, and saves it.**

1. Choose "New conversation", and paste these lines into the editor.

       Dee: walkin'{ING=in}
       Al: talking{ING=ing}

2. Click Study, untick Al, and press Ctrl+Z once, as if to take that back.

The conversation should be as it was. README.md says that nothing set in the study changes a
conversation's text, and the study shows no editor.

Instead the paste is undone, so the conversation is empty, and it's still empty after a reload. Nothing
says that its text has changed. Redo brings it back if that's pressed at once, but not once anything
else has been typed, such as a detail's name.

- The same happens on pressing Ctrl+Z after "Remove Age", and Age isn't restored. It also happens on
  pressing it too many times in a detail's field.
- If the lines were typed, one press takes off the last `}`. That's easy to miss, and Al's count goes
  from 1 to 0.
- In a window 360 pixels wide, Ctrl+Z on the Counts tab also undoes the hidden editor's last edit.

**2. After Ctrl+Z in a dialog, the editor's undo deletes the wrong text.**

1. In a new conversation, paste `Dee: one` with its line break, and then paste `Al: two`.
2. Open "Copy an excerpt…", press Ctrl+Z, and cancel. The text looks unchanged.
3. Click in the editor, and press Ctrl+Z.

That should take back the latest edit, and leave `Dee: one`, as it does if no key is pressed in step 2.

Instead it deletes Dee's line and leaves `Al: two`, which is saved. One redo then gives
`Al: twoDee: one`, and a second gives the original. If the lines were typed, undo eats them from the
middle, as in `Al: wo` and then `Al:wo`. The same happens if step 2's Ctrl+Z is pressed in "How to
type", or while the editor's pane is shut.

**3. The Pause button parts a word from its tag.**

Type `Dee: so I'm walkin'{ING=in} home`, double-click "walkin'" in the transcript, and click Pause.

The pause should follow the tagged word, as in `walkin'{ING=in} (0.5) home`. Adding a pause shouldn't
change which word is an example.

Instead the line becomes `Dee: so I'm walkin' (0.5) {ING=in} home`. The transcript reads
`walkin' (0.5) ∅ home`, the example's word is ∅, as for something left unsaid, and there's "nothing
to fix". The count stays right. A caret between any word and its tag does the same.

### For the owner to decide

Each of these was tried, may be deliberate, and gives no warning.

- **Should the CSV files keep a variant as it was typed?** `{BE=-s}`, `{V=@}` and `{V=+}` are written
  as `'-s`, `'@` and `'+`. That stops a spreadsheet from running them, but a statistics program gets
  variants that the page never showed. README.md doesn't say so.
- **Should a tag inside a note count?** `Dee: hi ((not walkin'{ING=in}))` counts one for Dee, and a
  line of notes with a tag in it counts one for "Unnamed".
- **Should a tag that has a space before it be flagged?** `walkin' {ING=in}` is counted with ∅ as its
  word, just as a zero form is.
- **Should invisible characters count in a name?** `Dee:`, and `Dee:` with a zero-width space pasted
  before its colon, get two rows that look the same.
- **Should a second name on a line be flagged?** In `Dee: so Al: walkin'{ING=in}` the example is Dee's.
  So it is if a pasted line separator (U+2028) comes before `Al:`.
- **Should a variable keep its phonetic spelling?** `{æ=raised}` and `{θ=f}` give tables named (Æ) and
  (Θ).
- **Should `[inaudible]` be an overlap?** If the next speaker's line has `[name removed]`, the two are
  lined up as simultaneous speech.

README.md's limits on forgotten partners, a reused `[#1` and a line that begins like a name were tried
too. They do mislead without a flag, as it says, and the owner has already accepted the like.

### What else was tried, with nothing wrong found

- Sixty made-up conversations, with wide, accented and overlong words, at 20 to 120 columns. A
  separate script read back the aligned text, one excerpt of each, the counts and the brackets' pixels.
- Excerpts that cut an overlap, or a crossing, and ones made on a phone or with the editor's pane shut.
- A study in a second tab, while conversations were edited, opened twice, deleted and restored. Its two
  files, with commas and quotes in a detail, and its settings after a reload.
- Files with a byte order mark and CRLF, and one in UTF-16, which is refused.
- A file of 248 KB, a run of 1,500 overlapping lines, a turn with 5,000 tags and a table of 150
  variants. Each opened within four seconds, and a key press took about a second at most.
- Printing 1,500 lines, which drew all of their rows.
