// What's typed in a field is taken when the field loses the focus, and that can move the controls.
// So the focus stays until a press is let go, by when the browser knows what has been clicked.
import browser

pub view FocusHolder() {
  var pressed: Element? = none

  task watch_presses {
    document.on_mousedown(event => hold_focus(event), capture: true)

    // The wall acts at a mouse's pointerup, and a tap's mousedown only comes after its pointerup.
    document.on_pointerup(_ => pass_focus(), capture: true)
    document.on_mouseup(_ => pass_focus(), capture: true)
  }

  fn hold_focus(event: MouseEvent) {
    target = event.target?.as<Element>() else return

    // Fields act at the press itself.
    if event.button != 0 or target.closest("input, select") is not none { return }
    event.prevent_default()
    @pressed = target
  }

  fn pass_focus() {
    target = @pressed.take() else return
    document.active_element?.blur()
    target.closest("button, [tabindex]")?.focus(focus_visible: false, prevent_scroll: true)
  }
}
