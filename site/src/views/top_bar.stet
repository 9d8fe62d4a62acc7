import icons { Icon }
import widgets/menus
import widgets/toasts
import ../editor
import ../navigation
import ../rules/examples { Example }

pub view TopBar() {
  <header>
    <span class="brand">
      <Icon name={icons.store}/>"Feira" <small class="wide-only">"for sellers"</small>
    </span>
    <button
      class="ghost icon"
      aria-label="Undo"
      data-tip="Undo"
      disabled={not editor.can_undo}
      on.click={editor.undo_change()}
    >
      <Icon name={icons.undo_2}/>
    </button>
    <button
      class="ghost icon"
      aria-label="Redo"
      data-tip="Redo"
      disabled={not editor.can_redo}
      on.click={editor.redo_change()}
    >
      <Icon name={icons.redo_2}/>
    </button>
    <menus.Menu>
      view label() { "Start over" <Icon name={icons.chevron_down}/> }
      for example in Example.all {
        <menus.MenuItem on.click={start_from(example)}>{example.label}</menus.MenuItem>
      }
    </menus.Menu>
  </header>
}

fn start_from(example: Example) {
  if not editor.change(it => it = example.draft()) { return }
  navigation.go_to(:options)
  toasts.show("Started over. Undo brings your last listing back.")
}
