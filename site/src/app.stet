import widgets/toasts
import widgets/tooltips
import ./state/library
import ./state/screen
import ./views/export_menu { ExportMenu }
import ./views/guide { GuideButton }
import ./views/layouts { Desk, Phone }
import ./views/shelf { Shelf }

view Page() {
  <div class="app">
    <header class="top-bar">
      <h1><img class="logo" src="/logo.svg" alt=""/><span class="wordmark">"Crosstalk"</span></h1>
      if not library.is_loading {
        <Shelf/>
        <GuideButton/>
        <ExportMenu/>
      }
    </header>
    <main>
      if not library.is_loading {
        if screen.is_narrow {
          <Phone key={library.open_id}/>
        } else {
          <Desk key={library.open_id}/>
        }
      }
    </main>
    <toasts.ToastList/>
    <tooltips.Tooltips/>
  </div>
}
