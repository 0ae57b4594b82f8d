import browser
import widgets/dialog
import widgets/toasts

pub view MemoDialog(text: Str, on.close) {
  action copy_memo() {
    skip if running

    if await Clipboard.write(text) {
      toasts.show("The memo is copied.", kind: :success)
    } else {
      toasts.show("This browser wouldn’t copy it. Try Download.", kind: :error)
    }
  }

  <dialog.Dialog class="memo" aria-label="Memo" on.close={on.close()}>
    <h2>"Your memo"</h2>
    <pre tabindex="0">{text}</pre>
    <footer>
      <button class="ghost" on.click={on.close()}>"Close"</button>
      <button on.click={Files.download(File([text], "memo.txt"))}>"Download"</button>
      <button class="primary" autofocus on.click={copy_memo()}>"Copy"</button>
    </footer>
  </dialog.Dialog>
}
