// The warning that stays along the bottom of the window, above any dialog, while play is unsaved.
import icons { Icon }

pub view UnsavedWarning() {
  // The popover has to be its parent's only child.
  <div>
    <p class="unsaved" role="alert" popover="manual" on.mount={Window.show_above_modals(element)}>
      <Icon name={icons.triangle_alert}/>
      "Your game couldn’t be saved. A reload would lose the unsaved play."
    </p>
  </div>
}
