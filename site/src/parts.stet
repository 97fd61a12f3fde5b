// Small views that several screens use.

// An input and its label. If what's typed is refused, Stet puts the reason after the label, inside
// the div.
pub view Field(label: Str, hint: Str = "", ...input) {
  <div class="field">
    <label>{label} <input .../></label>
    if not hint.is_empty() { <small class="muted">{hint}</small> }
  </div>
}

// The foot of a form in a dialog.
pub view FormButtons(submit: Str, is_disabled: Bool = false, on.cancel) {
  <footer>
    <button type="button" on.click={on.cancel()}>"Cancel"</button>
    <button class="primary" disabled={is_disabled}>{submit}</button>
  </footer>
}

pub view EmptyState(title: Str, children: view()) {
  <div class="empty"><h3>{title}</h3><p>children()</p></div>
}

// The box on the forms for a catch and a report.
pub view SeriousBox(...input) {
  <div class="row serious-box">
    <label><input type="checkbox" .../> "Serious"</label>
    <small class="muted">"It could cause harm or lose a client."</small>
  </div>
}

pub view SeriousBadge() { <span class="badge danger serious">"Serious"</span> }
