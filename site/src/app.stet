import icons { Icon }
import widgets/dialog
import widgets/shortcuts { Command }
import widgets/toasts
import widgets/tooltips
import ./session
import ./views/paste_screen { PasteScreen }
import ./views/workspace { Workspace }

// A count is never cleared without asking.
claim before session.start_over() { dialog.confirm returned true }

type Step = undo | redo

const commands = [
  Command { id: Step.undo, label: "Undo", keys: "mod+z" },
  Command { id: Step.redo, label: "Redo", keys: "mod+shift+z" },
]

var is_editing = false
var has_draft = false

// Neither Undo nor another tab may take the paste screen away while it's in use.
live is_at_sheets = @is_editing or @has_draft
live is_pasting = @is_at_sheets or not session.has_figures

action ask_to_start_over() {
  skip if running

  detail = "This clears both sheets and all your decisions. Download what you need first."
  if await dialog.confirm(
    "Start a new count?",
    detail: detail,
    accept: "Clear it all",
    is_destructive: true,
  ) {
    session.start_over()
  }
}

view Page() {
  var listener = shortcuts.Listener()

  fn press(key: KeyEvent) {
    if @is_at_sheets { return }
    match @listener.press(key, commands) else return {
      :undo => session.undo()
      :redo => session.redo()
    }
  }

  <div class="app" on.keydown={press(event)}>
    <header class="top-bar">
      <span class="name"><Icon name={icons.boxes}/>"Leftovers Explained"</span>
      if not @is_at_sheets { <Tools/> }
    </header>
    if @is_pasting {
      <PasteScreen
        on.draft={@has_draft = value}
        on.close={(@is_editing, @has_draft) = (false, false)}
      />
    } else {
      <Workspace/>
    }
    <dialog.ConfirmDialog/>
    <toasts.ToastList/>
    <tooltips.Tooltips/>
  </div>
}

view Tools() {
  if session.can_undo or session.can_redo {
    <button
      class="ghost icon"
      aria-label="Undo"
      data-tip="Undo"
      disabled={not session.can_undo}
      on.click={session.undo()}
    >
      <Icon name={icons.undo_2}/>
    </button>
    <button
      class="ghost icon"
      aria-label="Redo"
      data-tip="Redo"
      disabled={not session.can_redo}
      on.click={session.redo()}
    >
      <Icon name={icons.redo_2}/>
    </button>
  }
  if not @is_pasting {
    <button class="ghost" aria-label="Edit sheets" on.click={@is_editing = true}>
      <Icon name={icons.pencil}/><span class="wide-only">"Edit sheets"</span>
    </button>
    <button class="ghost" aria-label="New count" on.click={ask_to_start_over()}>
      <Icon name={icons.file_plus}/><span class="wide-only">"New count"</span>
    </button>
  }
}
