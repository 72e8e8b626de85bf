// Asks which lines to quote, and copies them.
import widgets/dialog
import ../rules/excerpt { Excerpt, Refusal }
import ../rules/exports { excerpt_text }
import ../state/conversation
import ../state/copier { Copier, copy_aligned }
import ../state/paper

// Both numbers start at `line`.
pub view ExcerptDialog(line: Int, on.close) {
  var first = "{line}"
  var last = "{line}"
  var refusal: Refusal? = none

  fn submit() {
    excerpt = Excerpt.of(conversation.transcript, @first, @last, paper.columns) catch refused {
      @refusal = refused
      return
    }

    copy_excerpt(excerpt)
    on.close()
  }

  <dialog.Dialog aria-label="Copy an excerpt" on.close={on.close()}>
    <form on.submit={submit()} on.input={@refusal = none}>
      <h3>"Copy an excerpt"</h3>
      <label>
        "First line"
        <input
          autofocus
          autocomplete="off"
          inputmode="numeric"
          aria-invalid={@refusal is some(:bad_first | :backwards | :nothing_to_show)}
          value={edit @first}
        />
      </label>
      <label>
        "Last line"
        <input
          autocomplete="off"
          inputmode="numeric"
          aria-invalid={@refusal is some(:bad_last | :backwards | :nothing_to_show)}
          value={edit @last}
        />
      </label>
      if @refusal is some(refusal) {
        <p class="danger" role="alert">{refusal.reason(conversation.transcript.lines.size)}</p>
      }
      <footer>
        <button type="button" on.click={on.close()}>"Cancel"</button>
        <button class="primary">"Copy"</button>
      </footer>
    </form>
  </dialog.Dialog>
}

action copy_excerpt(excerpt: Excerpt) {
  overlap if running

  // What's copied is an excerpt's text as it is, and a refusal gives no excerpt to copy.
  claim before Copier.write(text) { excerpt_text returned text }

  (first, last) = (excerpt.extent.first, excerpt.extent.last)
  lines = if first == last { "line {first}" } else { "lines {first} to {last}" }
  await copy_aligned(excerpt_text(excerpt), "Copied {lines}", "the excerpt")
}
