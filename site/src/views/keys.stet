// The keyboard's shortcuts for brushing, and the sheet that lists them.
import widgets/dialog
import widgets/shortcuts { Command }
import ../state/hand { Tool }
import ../state/studio

type Action = pick_up(Tool) | step_back | step_forward | drop_stroke | show_help

const commands: List<Command<Action>> = [
  Command { id: :pick_up(:direction), label: "Direction brush", keys: "d" },
  Command { id: :pick_up(:broad), label: "Broad brush", keys: "b" },
  Command { id: :pick_up(:fine), label: "Fine brush", keys: "f" },
  Command { id: :pick_up(:plain), label: "Plain brush", keys: "p" },
  Command { id: :pick_up(:eraser), label: "Eraser", keys: "e" },
  Command { id: :step_back, label: "Undo", keys: "mod+z" },
  Command { id: :step_forward, label: "Redo", keys: "mod+shift+z" },
  Command { id: :drop_stroke, label: "Give up a stroke", keys: "escape" },
  Command { id: :show_help, label: "This list", keys: "?" },
]

var listener = shortcuts.Listener()
var shows_help = false

pub fn press(event: KeyEvent) {
  chosen = @listener.press(event, commands) else return
  match chosen {
    :pick_up(tool) => hand.pick_up(tool)
    :step_back => studio.step_back()
    :step_forward => studio.step_forward()
    :drop_stroke => hand.drop_stroke()
    :show_help => @shows_help = true
  }
}

pub view Help() {
  <button class="link small wide-only" on.click={@shows_help = true}>"Keyboard shortcuts"</button>
  if @shows_help {
    <dialog.Dialog aria-label="Keyboard shortcuts" on.close={@shows_help = false}>
      <h2>"Keyboard shortcuts"</h2>
      <shortcuts.Sheet commands={commands}/>
      <p>
        "To draw without a pointer, tab to the suit. The arrows move the brush, and Space puts it down or lifts it."
      </p>
      <footer><button on.click={@shows_help = false}>"Close"</button></footer>
    </dialog.Dialog>
  }
}
