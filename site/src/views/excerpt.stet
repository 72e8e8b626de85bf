// Asks which lines to quote, and copies them.
import widgets/dialog
import widgets/toasts
import ../rules/excerpt { Excerpt, Refusal }
import ../rules/exports { excerpt_text }
import ../state/conversation
import ../state/copier { Copier }
import ../state/paper

// Both numbers start at `line`.
pub view ExcerptDialog(line: Int, on.close) {
  var first = "{line}"
  var last = "{line}"
  var refusal: Refusal? = none

  fn submit() {
    excerpt = Excerpt.of(conversation.transcript, @first, @last, paper.columns) catch refused {
      @refusal = refused
      return
    }

    copy_excerpt(excerpt)
    on.close()
  }

  <dialog.Dialog aria-label="Copy an excerpt" on.close={on.close()}>
    <form on.submit={submit()} on.input={@refusal = none}>
      <h3>"Copy an excerpt"</h3>
      <label>
        "First line"
        <input
          autofocus
          autocomplete="off"
          inputmode="numeric"
          aria-invalid={@refusal is some(:bad_first | :backwards | :nothing_to_show)}
          value={edit @first}
        />
      </label>
      <label>
        "Last line"
        <input
          autocomplete="off"
          inputmode="numeric"
          aria-invalid={@refusal is some(:bad_last | :backwards | :nothing_to_show)}
          value={edit @last}
        />
      </label>
      if @refusal is some(refusal) {
        <p class="danger" role="alert">{refusal.reason(conversation.transcript.lines.size)}</p>
      }
      <footer>
        <button type="button" on.click={on.close()}>"Cancel"</button>
        <button class="primary">"Copy"</button>
      </footer>
    </form>
  </dialog.Dialog>
}

action copy_excerpt(excerpt: Excerpt) {
  overlap if running

  (first, last) = (excerpt.extent.first, excerpt.extent.last)
  lines = if first == last { "line {first}" } else { "lines {first} to {last}" }
  if await Copier.write(excerpt_text(excerpt)) is :copied {
    toasts.show("Copied {lines}. Use a fixed-width font where you paste it.", kind: :success)
  } else {
    toasts.show(
      "This browser wouldn't copy the excerpt. Download the aligned transcript instead.",
      kind: :error,
    )
  }
}
