// The button that takes one object from the published list, and the offer to undo that.
import widgets/toasts
import ../catalog { NameTaken, Outdated }
import ../cooperative { Unreadable }
import ../published
import ../swap { Swap }
import ./editor { cannot_edit }

pub view RevertButton(part_name: Str) {
  <button aria-label="Revert {part_name}" on.click={revert(part_name)}>"Revert"</button>
}

fn revert(part_name: Str) {
  published_list = published.list else panic("a difference needs a published list")
  change = Swap.reverting(part_name, cooperative.list, published_list)
    else panic("a part that differs is on one of the lists")

  undo = cooperative.apply(change) catch refusal {
    return refuse(match refusal {
      NameTaken(taken) => "“{change.name}” can’t be reverted, since “{taken.name}” is on the list already. Revert or rename that part first."
      Outdated(_) => "“{change.name}” has been changed in another tab, so it wasn’t reverted."
      Unreadable(_) => cannot_edit()
    })
  }

  offer_undo(undo)
}

action offer_undo(undo: Swap) {
  overlap if running

  if not await toasts.show_with_button("Reverted “{undo.name}”.", "Undo") { return }
  _ = cooperative.apply(undo) catch refusal {
    refuse(match refusal {
      NameTaken(taken) => "Your version can’t come back, since “{taken.name}” is on the list again."
      Outdated(_) => "That can’t be undone, since “{undo.name}” has been changed again."
      Unreadable(_) => cannot_edit()
    })
  }
}

fn refuse(reason: Str) { toasts.show(reason, kind: :error, duration: 10s) }
