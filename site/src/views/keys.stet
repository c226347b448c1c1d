// Who gets which key. The page hears each one in the table below wherever the focus is, except in a
// text field or a dialog, or as its priority says.
import browser
import widgets/shortcuts { Command }
import ../session/playback

// What becomes of a key when the part that has the focus wants it too.
pub type Priority =
  // The part keeps it. The limit's slider, the Python and the comparison do so by calling
  // `keep_plain_arrows`, and the tabs by themselves. The step slider leaves it to the page.
  | focus_first
  // The page gets it. The tabs would take it, so `take_before_tabs` hears it before they do.
  | page_first
  // Only the page has a use for it.
  | uncontested

pub table Control | label: Str             | keys: shortcuts.Keys | hint: Str | priority: Priority {
  skip_back       | "Back one operation"   | "shift+left"         | "Shift ←" | :page_first
  step_back       | "Previous step"        | "left"               | "←"       | :focus_first
  play            | "Play or pause"        | "p"                  | "P"       | :uncontested
  step_forward    | "Next step"            | "right"              | "→"       | :focus_first
  skip_forward    | "Finish one operation" | "shift+right"        | "Shift →" | :page_first
}

const commands = Control.all.map(id => Command { id, label: id.label, keys: id.keys })

var listener = shortcuts.Listener()

pub fn press(control: Control) {
  match control {
    :skip_back => playback.skip_back()
    :step_back => playback.step_back()
    :play => playback.play_or_pause()
    :step_forward => playback.step_forward()
    :skip_forward => playback.skip_forward()
  }
}

// This is for the page's outermost element, which hears a key last.
pub fn hear_on_page(key: KeyEvent) {
  if @listener.press(key, commands) is some(control) { press(control) }
}

// This is for a part that the arrows slide or scroll, so that they don't take a step as well.
pub fn keep_plain_arrows(key: KeyEvent) {
  if control_for(key)?.priority == :focus_first { key.stop_propagation() }
}

// This is for an element around the tabs, when it's mounted.
pub fn take_before_tabs(around: HTMLElement) {
  around.on_keydown(key => take_if_page_first(key), capture: true)
}

fn take_if_page_first(key: KeyboardEvent) {
  (shift, ctrl, alt, meta) = (key.shift_key, key.ctrl_key, key.alt_key, key.meta_key)
  control = control_for(KeyEvent { key: key.key, shift, ctrl, alt, meta }) else return
  if control.priority is not :page_first { return }
  key.stop_propagation()
  key.prevent_default()
  press(control)
}

fn control_for(key: KeyEvent) -> Control? {
  pressed = try shortcuts.keys_of(key)
  Control.all.first_where(control => control.keys == pressed)
}
