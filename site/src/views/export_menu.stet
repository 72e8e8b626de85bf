import browser
import icons { Icon }
import widgets/menus { Menu, MenuItem }
import ./excerpt { ExcerptDialog }
import ../rules/exports { aligned_text, counts_csv, examples_csv }
import ../state/caret
import ../state/conversation
import ../state/copier { copy_aligned }
import ../state/library
import ../state/paper

pub view ExportMenu() {
  var excerpt_from: Int? = none

  <Menu class="primary" aria-label="Export">
    view label() {
      <Icon name={icons.download}/>
      <span class="wide-only">"Export"</span>
    }
    <MenuItem on.click={copy_transcript()}>"Copy the aligned transcript"</MenuItem>
    <MenuItem on.click={@excerpt_from = caret.line()}>"Copy an excerpt…"</MenuItem>
    <MenuItem on.click={Window.print()}>"Print the transcript"</MenuItem>
    <hr/>
    <MenuItem on.click={download(" (aligned).txt", aligned())}>
      "Aligned transcript (.txt)"
    </MenuItem>
    <MenuItem on.click={download(" (counts).csv", counts_csv(conversation.transcript))}>
      "Counts (.csv)"
    </MenuItem>
    <MenuItem on.click={download(" (examples).csv", examples_csv(conversation.transcript))}>
      "Examples (.csv)"
    </MenuItem>
    <MenuItem on.click={download(".txt", conversation.source)}>
      "As typed, to open again (.txt)"
    </MenuItem>
  </Menu>
  if @excerpt_from is some(line) {
    <ExcerptDialog line={line} on.close={@excerpt_from = none}/>
  }
}

fn aligned() -> Text { aligned_text(paper.systems, conversation.transcript) }

fn download(ending: Str, contents: Str) {
  Files.download(File([contents], "{library.open.name()}{ending}"))
}

action copy_transcript() {
  skip if running

  await copy_aligned(aligned(), "Copied", "it")
}
