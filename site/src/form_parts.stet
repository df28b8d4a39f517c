// The pieces that this app's forms are made of.
import form_state
import widgets/dialog

pub view HoursField(label: Str, hint: Str = "", ...input) {
  <div class="field">
    <label>{label} <input inputmode="decimal" autocomplete="off" required .../></label>
    if not hint.is_empty() { <small class="muted">{hint}</small> }
  </div>
}

pub view NoteField(label: Str, ...textarea) {
  <div><label>{label} <textarea ...></textarea></label></div>
}

// Escape or a stray click closes a dialog, so this asks first if one of its forms has typing in it.
pub fn may_close(form_ids: List<Text>) -> Bool {
  if not form_ids.any(id => form_state.is_dirty(id)) { return true }
  await dialog.confirm(
    "Discard what you've typed?",
    accept: "Discard it",
    decline: "Keep typing",
    is_destructive: true,
  )
}

// `form_id` is the id of the form that's inside it.
pub view FormDialog(title: Str, form_id: Str, on.close, children: view()) {
  <dialog.Dialog aria-label={title} on.close={if await may_close([form_id]) { await on.close() }}>
    <div class="stack">
      <h2>{title}</h2>
      children()
    </div>
  </dialog.Dialog>
}

pub view FormButtons(submit: Str, is_destructive: Bool = false, on.cancel) {
  <footer>
    <button type="button" on.click={on.cancel()}>"Cancel"</button>
    <button class={if is_destructive { "danger" } else { "primary" }}>
      {submit}
    </button>
  </footer>
}
