import widgets/toasts
import ../copier { Copier }

// Copies `text`, and shows one of the two messages to say whether the browser let it.
pub view CopyButton(text: Str, if_copied: Str, if_refused: Str, children: view(), ...button) {
  action copy_text() {
    skip if running

    if await Copier.write(text) is :copied {
      toasts.show(if_copied, kind: :success)
    } else {
      toasts.show(if_refused, kind: :error)
    }
  }

  <button ... on.click={copy_text()}>children()</button>
}
