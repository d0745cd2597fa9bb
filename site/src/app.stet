import icons { Icon }
import widgets/dialog
import widgets/shortcuts
import widgets/toasts
import widgets/tooltips
import ./state/desk
import ./views/machine { MachinePanel }
import ./views/network { Network }
import ./views/rulebook { Rulebook }
import ./views/verdict { Verdict }

type Shortcut = undo | redo

const commands = [
  shortcuts.Command { id: Shortcut.undo, label: "Undo", keys: "mod+z" },
  shortcuts.Command { id: Shortcut.redo, label: "Redo", keys: "mod+shift+z" },
]

view Page() {
  var listener = shortcuts.Listener()

  fn press(key: KeyEvent) {
    shortcut = @listener.press(key, commands) else return
    match shortcut {
      :undo => desk.undo_change()
      :redo => desk.redo_change()
    }
  }

  <div on.keydown={press(event)}>
    <header class="top-bar">
      <h1><Icon name={icons.banknote}/>"Cash Machine Note Rules"</h1>
      <p>"Customers want small notes. The machines have to last through payday."</p>
    </header>
    <main>
      <Rulebook/>
      <div class="results">
        <Verdict/>
        <Network/>
        <MachinePanel/>
      </div>
    </main>
    <dialog.ConfirmDialog/>
    <toasts.ToastList/>
    <tooltips.Tooltips/>
  </div>
}
