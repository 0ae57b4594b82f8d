import browser
import widgets/dialog
import ./copy_button { CopyButton }

pub view MemoDialog(text: Str, on.close) {
  <dialog.Dialog class="memo" aria-label="Memo" on.close={on.close()}>
    <h2>"Your memo"</h2>
    <pre tabindex="0">{text}</pre>
    <footer>
      <button class="ghost" on.click={on.close()}>"Close"</button>
      <button on.click={Files.download(File([text], "memo.txt"))}>"Download"</button>
      <CopyButton
        class="primary"
        autofocus
        text={text}
        if_copied="The memo is copied."
        if_refused="This browser wouldn’t copy it. Try Download."
      >
        "Copy"
      </CopyButton>
    </footer>
  </dialog.Dialog>
}
