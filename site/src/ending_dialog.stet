// The dialog in which the lead checks what closing a draft will do. Only `children` scrolls, so
// `cost` and the buttons stay in view however long it is.
import widgets/dialog

pub view EndingDialog(
  label: Str,
  accept: Str,
  is_ready: Bool = true,
  children: view(),
  cost: view(),
  on.accept,
  on.close,
) {
  <dialog.Dialog class="ending" aria-label={label} on.close={on.close()}>
    <form on.submit={await on.accept()}>
      <div class="stack details">children()</div>
      <div class="stack cost">cost()</div>
      <footer>
        <button type="button" class="ghost" on.click={on.close()}>"Go back"</button>
        <button class="primary" disabled={not is_ready}>{accept}</button>
      </footer>
    </form>
  </dialog.Dialog>
}
