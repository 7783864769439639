import icons { Icon }
import widgets/toasts

pub view CopyButton(label: Str, text: Str) {
  fn copy_text() {
    if await Clipboard.write(text) {
      toasts.show("Copied", kind: :success)
    } else {
      toasts.show("Your browser didn't allow copying.", kind: :error)
    }
  }

  <button class="small end" on.click={await copy_text()}>
    <Icon name={icons.clipboard}/>{label}
  </button>
}
