// The keyboard, and the help that lists it.
import widgets/dialog
import widgets/shortcuts { Command }
import ../rules/playbill { longest_drill, shortest_drill }
import ./game
import ./logbook_dialog

type Action = slower | faster | left_pedal | right_pedal | full_size | model | help

const commands: List<Command<Action>> = [
  Command { id: :slower, label: "Pedal slower", keys: "left" },
  Command { id: :faster, label: "Pedal faster", keys: "right" },
  Command { id: :left_pedal, label: "Push the left pedal, in rhythm", keys: "z" },
  Command { id: :right_pedal, label: "Push the right pedal, in rhythm", keys: "x" },
  Command { id: :full_size, label: "Answer that it's full size", keys: "f" },
  Command { id: :model, label: "Answer that it's a model", keys: "m" },
  Command { id: :help, label: "Show this help", keys: "?" },
]

var listener = shortcuts.Listener()
pub var shows_help = false

pub fn show_help() { @shows_help = true }

pub fn press(key: KeyEvent) {
  // Otherwise, holding Enter down would race through the show.
  if key.key == "Enter" and key.repeat { key.prevent_default() }

  // A dialog keeps its keys to itself only while the focus is in it.
  if logbook_dialog.is_open { return }

  chosen = @listener.press(key, commands) else return
  match chosen {
    :slower => game.nudge(-1)
    :faster => game.nudge(1)
    _ if key.repeat => return
    :left_pedal | :right_pedal => game.stroke(key.time_stamp)
    :full_size => game.call(:full_size)
    :model => game.call(:model)
    :help => show_help()
  }
}

pub view Help() {
  <dialog.Dialog class="help" aria-label="How to play" on.close={@shows_help = false}>
    <header>
      <h2>"How to play"</h2>
      <button autofocus on.click={@shows_help = false}>"Close"</button>
    </header>
    <p>
      <strong>"Part one. "</strong>
      "Each reel has a true speed of its own, and starts off too fast or too slow. Take the scale "
      "from the door or the person that's measured, and pedal until the motion looks natural."
    </p>
    <p>
      <strong>"Part two. "</strong>
      "Some reels are models, slowed down to look large. If the studio got the slowing wrong, "
      "things fall too fast or too slowly. If it got it right, look at the size of the drops."
    </p>
    <p>
      <strong>"Rules of thumb. "</strong>
      "A fall of 5 m takes one second, and a fall a quarter as far takes half as long. A 1 m "
      "pendulum goes there and back in two seconds."
    </p>
    <p>
      <strong>"The logbook. "</strong>
      "This browser keeps your first answer to each reel. The logbook gives the gravity that you "
      "believe in and your typical miss, for falls and for swings, and charts your latest reels. A "
      "reel that you've answered before isn't logged again, and its show can't set your best score."
    </p>
    <p>
      <strong>"Drills. "</strong>
      "At the title, the credits or a drill's end, open the logbook to practice falls, swings or "
      "models. For falls and swings, type how many reels you want in the Reels box: an even number "
      "from {shortest_drill} to {longest_drill}, so that as many start too fast as too slow. A "
      "drill of models always has six. A drill's reels are fresh, and are logged, but it never "
      "sets your best score."
    </p>
    <shortcuts.Sheet commands={commands}/>
  </dialog.Dialog>
}
