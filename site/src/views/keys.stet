// Sorting by the keyboard.
import widgets/shortcuts { Command, Listener }
import ../waste { Bin }
import ./hand

type Move = throw(Bin) | pull_off | undo

const commands = Bin.all.map(bin => Command {
  id: Move.throw(bin),
  label: bin.label,
  keys: for_bin(bin),
})
  + [
    Command { id: Move.pull_off, label: "Pull off", keys: "p" },
    Command { id: Move.undo, label: "Undo", keys: "u" },
  ]

var listener = Listener()

pub fn for_bin(bin: Bin) -> Text { "{Int(bin) + 1}" }

pub fn press(event: KeyEvent) {
  // A key that's held down would throw one piece after another unseen.
  if event.repeat { return }
  match @listener.press(event, commands) {
    some(:throw(bin)) => hand.throw_in(bin)
    some(:pull_off) => if hand.pieces.first_where(it => it.is_attached) is some(cover) {
      hand.pick(cover)
    }
    some(:undo) => hand.undo()
    none => {}
  }
}
