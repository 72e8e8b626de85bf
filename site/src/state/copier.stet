// Copies aligned text to the clipboard, and says how that went.
import widgets/toasts

// The clipboard, behind a port so that a test can have it refuse.
pub port Copier {
  write(text: Str) within forever -> copied | refused
}

pub data BrowserCopier {}

pub BrowserCopier is Copier {
  fn write(self, text: Str) -> Copier.write {
    if await Clipboard.write(text) { :copied } else { :refused }
  }
}

// `success` begins the notice that it was copied, and `what` names it if it wasn't.
pub fn copy_aligned(text: Str, success: Str, what: Str) {
  if await Copier.write(text) is :copied {
    toasts.show("{success}. Use a fixed-width font where you paste it.", kind: :success)
  } else {
    toasts.show(
      "This browser wouldn't copy {what}. Download the aligned transcript instead.",
      kind: :error,
    )
  }
}
