// The messages that a removal and a Revert share: the offer to undo, and a refusal.
import widgets/toasts
import ../catalog { NameTaken, Outdated }
import ../cooperative { Unreadable }
import ../swap { Swap }

pub table Undoable | done: Str  | refusal_duration: Duration {
  removal          | "Removed"  | 5s
  revert           | "Reverted" | 10s
}

pub fn show_refusal(change: Undoable, reason: Str) {
  toasts.show(reason, kind: :error, duration: change.refusal_duration)
}

pub action offer_undo(change: Undoable, undo: Swap) {
  overlap if running

  if not await toasts.show_with_button("{change.done} “{undo.name}”.", "Undo") { return }
  _ = cooperative.apply(undo) catch refusal {
    show_refusal(change, match refusal {
      NameTaken(NameTaken { name }) | Outdated(Outdated { name }) if change == :removal =>
        "It can’t come back, since “{name}” is on the list again."
      NameTaken(taken) => "Your version can’t come back, since “{taken.name}” is on the list again."
      Outdated(_) => "That can’t be undone, since “{undo.name}” has been changed again."
      Unreadable(unreadable) => unreadable.reason
    })
  }
}
