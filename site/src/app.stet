import icons { Icon }
import widgets/toasts
import widgets/tooltips
import ./rules/exports { aligned_text, excerpt_text }
import ./state/copier { BrowserCopier, Copier }
import ./state/library
import ./state/screen
import ./state/undo
import ./views/editor { EditorPanel }
import ./views/excerpt
import ./views/export_menu { ExportMenu }
import ./views/guide { GuideButton }
import ./views/layouts { Desk, Phone }
import ./views/shelf { Shelf }
import ./views/study/export_menu as study_menu { StudyExportMenu }
import ./views/study/study { Study }

with Copier = BrowserCopier {}

// Only the editor and the shelf write or remove a conversation, so the study and the exports can't.
claim never uses library.save except [EditorPanel, Shelf]
claim never uses library.remove_open except [Shelf]

// Just two things are copied, each as it is. `copy_excerpt` claims that its own is an excerpt's
// text.
claim never uses Copier.write except [excerpt.copy_excerpt, export_menu.copy_transcript]
claim before Copier.write(text) { excerpt_text returned text or aligned_text returned text }

view Page() {
  <div class="app" on.mount={undo.keep_to_focus()}>
    <header class="top-bar">
      <h1><img class="logo" src="/logo.svg" alt=""/><span class="wordmark">"Crosstalk"</span></h1>
      if not library.is_loading { <Controls/> }
    </header>
    <main>
      if not library.is_loading { <Layers/> }
    </main>
    <toasts.ToastList/>
    <tooltips.Tooltips/>
  </div>
}

view Controls() {
  if screen.is_in_study { <h2>"Study"</h2> } else { <Shelf/> }
  <StudyButton/>
  if screen.is_in_study {
    <StudyExportMenu/>
  } else {
    <GuideButton/>
    <ExportMenu/>
  }
}

// One button leads both ways, so that it keeps the focus.
view StudyButton() {
  <button
    class="ghost"
    aria-label={if screen.is_in_study { "Back to the conversation" } else { "Study" }}
    on.click={if screen.is_in_study { screen.leave_study() } else { screen.enter_study() }}
  >
    if screen.is_in_study {
      <Icon name={icons.arrow_left}/>
      <span class="wide-only">"Back to the conversation"</span>
    } else {
      <Icon name={icons.chart_column}/>
      <span class="wide-only">"Study"</span>
    }
  </button>
}

// Whichever isn't showing is only hidden, so that it's found as it was left.
view Layers() {
  var has_shown_study = false

  task note_study {
    run while screen.is_in_study

    @has_shown_study = true
  }

  <div class="layer" class.away={screen.is_in_study}>
    if screen.is_narrow {
      <Phone key={library.open_id}/>
    } else {
      <Desk key={library.open_id}/>
    }
  </div>
  if @has_shown_study {
    <div class="layer study" class.away={not screen.is_in_study}><Study/></div>
  }
}
