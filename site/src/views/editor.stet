// The dialog in which the caretaker adds, changes or removes an object.
import browser
import widgets/dialog
import widgets/toasts
import ../catalog { NameTaken, Outdated }
import ../cooperative { Unreadable }
import ../draft { Draft, Incomplete, PartDraft }
import ../published
import ../swap { Swap }
import ../waste { Bin, Dirt, Item, Material, Purpose }
import ./drawing { Assembled }
import ./swap_messages

// `original` is none for a new object.
pub view Editor(original: Item?, on.close) {
  var typed = if original is some(item) { Draft.of(item) } else { Draft {} }
  var problem: Text? = none

  fn show_problem(reason: Str) { @problem = reason }

  fn save() {
    has_changed = cooperative.put(@typed.finish(), original) catch refusal {
      return show_problem(match refusal {
        Incomplete(incomplete) => incomplete.reason
        NameTaken(taken) =>
          "“{taken.name}” is on the list already, and a part can have only one bin."
        Outdated(outdated) => why_outdated(outdated)
        Unreadable(unreadable) => unreadable.reason
      })
    }

    if not has_changed {
      toasts.show("Nothing was changed.")
    } else if cooperative.is_saved {
      toasts.show("Saved “{@typed.body.name.trim()}”.", kind: :success)
    }

    on.close()
  }

  fn remove(item: Item) {
    undo = cooperative.apply(Swap.removing(item)) catch refusal {
      return show_problem(match refusal {
        NameTaken(_) => panic("removing an object can't repeat a name")
        Outdated(outdated) => why_outdated(outdated)
        Unreadable(unreadable) => unreadable.reason
      })
    }

    swap_messages.offer_undo(:removal, undo)
    on.close()
  }

  // A click outside an AlertDialog doesn't close it, so it can't lose what has been typed.
  <dialog.AlertDialog class="editor" aria-labelledby="editor-title" on.close={on.close()}>
    <form on.submit={save()} on.input={@problem = none}>
      <div class="fields">
        <div class="heading">
          <Assembled item={@typed.preview()} class="plate"/>
          <h2 id="editor-title">
            if original is some(item) { "Edit “{item.body.name}”" } else { "Add an object" }
          </h2>
        </div>
        <PartFields part={edit @typed.body}/>
        <PartFields part={edit @typed.lid}/>
        <PartFields part={edit @typed.sleeve}/>
      </div>
      if @problem is some(reason) {
        <p id="problem" class="alert danger" role="alert" on.mount={keep_focus_in_sight()}>
          {reason}
        </p>
      }
      <footer>
        if original is some(item) {
          <button type="button" class="ghost danger remove" on.click={remove(item)}>
            "Remove this object"
          </button>
        }
        <button type="button" on.click={on.close()}>"Cancel"</button>
        <button class="primary">"Save"</button>
      </footer>
    </form>
  </dialog.AlertDialog>
}

// A refusal takes its room from the fields, where the one in use may have been.
fn keep_focus_in_sight() {
  if document.active_element is some(focused) { focused.scroll_into_view(block: :nearest) }
}

fn why_outdated(outdated: Outdated) -> Text {
  // A published list may arrive while an object of its copy is being edited.
  is_published = published.is_known and not cooperative.has_own
  place = if is_published { "the published list" } else { "another tab" }
  "“{outdated.name}” has been changed or removed in {place}. Cancel to see the list as it is now."
}

view PartFields(edit part: PartDraft) {
  <div class="part" role="group" aria-label={@part.role.label}>
    if @part.role != :body {
      <label class="switch">
        <input type="checkbox" role="switch" checked={edit @part.is_included}/>
        "It has a {@part.role.name} that comes off"
      </label>
    }
    if @part.is_included {
      <label class="double">
        "Name"
        <input
          autofocus={@part.role == :body}
          maxlength={waste.max_name_length}
          value={edit @part.name}
        />
      </label>
      <label class="double">
        "Right bin"
        <select value={edit @part.bin}>
          <option value="">"Choose…"</option>
          for bin in Bin.all {
            <option value={bin.name}>"{bin.label} ({bin.german})"</option>
          }
        </select>
      </label>
      <TraitFields part={edit @part}/>
      <label class="whole">
        "Reason, for residents to read"
        <input maxlength={waste.max_note_length} placeholder="Optional" value={edit @part.note}/>
      </label>
    }
  </div>
}

view TraitFields(edit part: PartDraft) {
  <label>
    "Material"
    <select value={edit @part.material}>
      for material in Material.all { <option value={material.name}>{material.label}</option> }
    </select>
  </label>
  <label>
    "Purpose"
    <select value={edit @part.purpose}>
      for purpose in Purpose.all { <option value={purpose.name}>{purpose.label}</option> }
    </select>
  </label>
  <label>
    "Dirt"
    <select value={edit @part.dirt}>
      for dirt in Dirt.all { <option value={dirt.name}>{dirt.label}</option> }
    </select>
  </label>
  <label>
    "Picture"
    <select value={edit @part.picture}>
      for picture in @part.pictures() { <option value={picture.name}>{picture.label}</option> }
    </select>
  </label>
}
