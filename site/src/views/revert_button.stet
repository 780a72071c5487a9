// The button that takes one object from the published list.
import ../catalog { NameTaken, Outdated }
import ../cooperative { Unreadable }
import ../published
import ../swap { Swap }
import ./swap_messages

pub view RevertButton(part_name: Str) {
  <button aria-label="Revert {part_name}" on.click={revert(part_name)}>"Revert"</button>
}

fn revert(part_name: Str) {
  published_list = published.list else panic("a difference needs a published list")
  change = Swap.reverting(part_name, cooperative.list, published_list)
    else panic("a part that differs is on one of the lists")

  undo = cooperative.apply(change) catch refusal {
    return swap_messages.show_refusal(:revert, match refusal {
      NameTaken(taken) => "“{change.name}” can’t be reverted, since “{taken.name}” is on the list already. Revert or rename that part first."
      Outdated(_) => "“{change.name}” has been changed in another tab, so it wasn’t reverted."
      Unreadable(unreadable) => unreadable.reason
    })
  }

  swap_messages.offer_undo(:revert, undo)
}
