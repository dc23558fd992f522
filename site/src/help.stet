// The keyboard shortcuts, and the dialog that lists them.
import widgets/dialog
import widgets/shortcuts { Command }
import ./game
import ./play/street { Tool }
import ./speaker

type Shortcut = pick_up(Tool) | peek | mute

const commands: List<Command<Shortcut>> = [
  Command { id: Shortcut.pick_up(:boot), label: "Boot", keys: "1" },
  Command { id: Shortcut.pick_up(:cart), label: "Cart", keys: "2" },
  Command { id: Shortcut.pick_up(:slide), label: "Slide", keys: "3" },
  Command { id: Shortcut.pick_up(:broom), label: "Broom", keys: "4" },
  Command { id: Shortcut.pick_up(:call), label: "Call", keys: "5" },
  Command { id: Shortcut.peek, label: "Peek under", keys: "p" },
  Command { id: Shortcut.mute, label: "Sound on or off", keys: "m" },
]

var listener = shortcuts.Listener()

pub fn run_shortcut(event: KeyEvent) {
  shortcut = @listener.press(event, commands) else return
  if event.repeat { return }
  match shortcut {
    :pick_up(tool) => game.pick_up(tool)
    :peek => game.toggle_peek()
    :mute => speaker.toggle_mute()
  }
}

pub view Help(on.close) {
  <dialog.Dialog aria-label="How it works" on.close={on.close()}>
    <h2 tabindex="-1" autofocus>"One slab short"</h2>
    <p>
      "Each slab teeters on a few heaps of sand. Step outside them and it tips, which pumps the "
      "puddle beneath it toward other joints. The jets carry sand out with them, so the wobbles "
      "spread."
    </p>
    <p>
      "To mend a slab where it lies, sweep sand onto it and hold the broom still. After a second, "
      "the sand goes under it, grain by grain. Or sweep sand into the gap and slide the slab over it."
    </p>
    <h3>"Passers-by"</h3>
    <p>
      "With Call, press a row, and a shopper, a courier or a child walks along it, up to three at "
      "once. Their steps tip slabs as the boot does. They go round the gap, the cart and each "
      "other, and give up after three seconds with no way on. You can't slide a slab from under them."
    </p>
    <p>
      "A jet that comes up close to someone's foot soaks them, whoever pumped it. To get them "
      "across dry, slide firm slabs into their row first."
    </p>
    <h3>"Keys"</h3>
    <p>"Tab to the sidewalk. Then the arrow keys move, and Space presses."</p>
    <shortcuts.Sheet commands={commands}/>
    <button class="primary" on.click={on.close()}>"Back to the puddles"</button>
  </dialog.Dialog>
}
