// Explains the marks. Each lesson's result is worked out by the same rules as any transcript.
import icons { Icon }
import widgets/dialog
import ../rules/exports { aligned_text }
import ../rules/score { score_of }
import ../rules/tally { examples_in }
import ../rules/transcript { Transcript }

const lesson_columns = 30

table Lesson | title: Str             | advice: Str | typed: Str {
  overlap    | "Overlaps"             | "Start each turn with a name and a colon. Put brackets round what's said at the same time, with the other voice on the next line. Several pairs match up in order." | "Dee: so I [went home]\nAl: [you did?]"
  chorus     | "Three or more voices" | "Give the brackets the same # number. A number also picks out which overlap you mean, and can be used again later." | "Dee: happy [#1 birthday]\nAl: [#1 birthday]\nJo: [#1 hooray]"
  pause      | "Pauses and notes"     | "Time a pause in seconds, or write (.) for a very short one. Double parentheses hold a note. Either can have a line to itself, and a note's line may come between two partners." | "Dee: well (0.8) I (.) no\n((a door slams))"
  tag        | "Tags"                 | "Right after a word, name a variable and the variant you heard. Any names will do, but a variant is one word, such as be-like. A tag with no word marks something that was left out." | "Dee: walkin'\{ING=in}\nAl: he \{BE=zero} walking\{ING=ing}"
  doubt      | "Uncertain examples"   | "A question mark inside a tag keeps it out of the counts, and puts it in a list of its own." | "Dee: the car\{R=ah?}"
}

pub view GuideButton() {
  var is_open = false

  <button class="ghost" aria-label="How to type" on.click={@is_open = true}>
    <Icon name={icons.circle_question_mark}/>
    <span class="wide-only">"How to type"</span>
  </button>
  if @is_open {
    <dialog.Dialog
      class="guide"
      aria-label="How to type a conversation"
      on.close={@is_open = false}
    >
      <header>
        <h2>"How to type a conversation"</h2>
        <button class="ghost icon" aria-label="Close" on.click={@is_open = false}>
          <Icon name={icons.x}/>
        </button>
      </header>
      for lesson in Lesson.all { <LessonView lesson={lesson}/> }
      <p class="muted">
        "Double-click a word in the transcript to find it in the editor. "
        "Your conversations are saved in this browser and sent nowhere. "
        "Only type talk that's invented, or whose speakers have agreed."
      </p>
    </dialog.Dialog>
  }
}

view LessonView(lesson: Lesson) {
  <section>
    <h3>{lesson.title}</h3>
    <p>{lesson.advice}</p>
    <pre>{lesson.typed}</pre>
    <pre class="outcome">{outcome(lesson.typed)}</pre>
  </section>
}

// What's counted, if anything is tagged, and otherwise how the lines are set.
fn outcome(typed: Str) -> Text {
  transcript = Transcript.read(typed)
  examples = examples_in(transcript.lines)
  if examples.is_empty() {
    systems = score_of(transcript, lesson_columns)
    return aligned_text(systems, transcript).trim_end()
  }

  examples
    .map(example => {
      verdict = if example.tag.is_uncertain { "Not counted" } else { "+1" }
      "{verdict} for {example.speaker}, {example.tag.variable} = {example.tag.variant}"
    })
    .join("\n")
}
