// The pieces that this app's forms are made of.
import widgets/dialog

pub view HoursField(label: Str, hint: Str = "", ...input) {
  <div class="field">
    <label>{label} <input inputmode="decimal" autocomplete="off" required .../></label>
    if not hint.is_empty() { <small class="muted">{hint}</small> }
  </div>
}

pub view NoteField(label: Str, ...textarea) {
  <div><label>{label} <textarea ...></textarea></label></div>
}

pub view FormDialog(title: Str, on.close, children: view()) {
  <dialog.Dialog aria-label={title} on.close={on.close()}>
    <div class="stack">
      <h2>{title}</h2>
      children()
    </div>
  </dialog.Dialog>
}

pub view FormButtons(submit: Str, on.cancel) {
  <footer>
    <button type="button" on.click={on.cancel()}>"Cancel"</button>
    <button class="primary">{submit}</button>
  </footer>
}
