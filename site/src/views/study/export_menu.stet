import browser
import icons { Icon }
import widgets/menus { Menu, MenuItem }
import ../../rules/study_exports { counts_csv, examples_csv }
import ../../state/study

pub view StudyExportMenu() {
  <Menu class="primary" aria-label="Export" disabled={study.unread > 0}>
    view label() {
      <Icon name={icons.download}/>
      <span class="wide-only">"Export"</span>
    }
    <MenuItem on.click={download("counts", counts_csv(study.current, study.details.all))}>
      "The study's counts (.csv)"
    </MenuItem>
    <MenuItem on.click={download("examples", examples_csv(study.current, study.details.all))}>
      "The study's examples (.csv)"
    </MenuItem>
  </Menu>
}

fn download(what: Str, contents: Str) { Files.download(File([contents], "Study ({what}).csv")) }
