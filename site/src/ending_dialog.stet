// The dialog in which the lead checks what closing a draft will do. `children` scrolls, so that the
// warning, `cost` and the buttons stay in view however long it is.
import widgets/dialog
import ./unsaved_words

// `unsaved` has the paragraphs where they've typed words and not saved them.
pub view EndingDialog(
  label: Str,
  accept: Str,
  unsaved: [Int],
  is_ready: Bool = true,
  children: view(),
  cost: view(),
  on.accept,
  on.close,
) {
  <dialog.Dialog class="ending" aria-label={label} on.close={on.close()}>
    <form on.submit={await on.accept()}>
      <div class="stack details">children()</div>
      if not unsaved.is_empty() {
        <p class="warning unsaved">{unsaved_words.warning(unsaved)}</p>
      }
      <div class="stack cost">cost()</div>
      <footer>
        <button type="button" class="ghost" on.click={on.close()}>"Go back"</button>
        <button class="primary" disabled={not is_ready}>{accept}</button>
      </footer>
    </form>
  </dialog.Dialog>
}
