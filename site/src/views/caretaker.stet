// The screen where the caretaker keeps the cooperative's list.
import icons { Icon }
import ../cooperative
import ../published
import ../waste { Item }
import ./difference_table { DifferenceTable }
import ./editor { Editor }
import ./list_files { ListFiles }
import ./list_table { ListTable }

type Editing = new_object | existing(Item)

pub view Caretaker() {
  var editing: Editing? = none

  list = cooperative.list

  <div class="stack">
    <header class="screen-header">
      <hgroup>
        <h2>{cooperative.list_title}</h2>
        <p class="totals">
          "{list.items.size.with_noun("object", "objects")} in {list.parts.size.with_noun("part", "parts")}. This list alone decides which bin is right."
        </p>
      </hgroup>
      <div class="row">
        <ListFiles/>
        <button class="primary" on.click={@editing = :new_object}>
          <Icon name={icons.plus}/>"Add an object"
        </button>
      </div>
    </header>
    if published.failure is some(reason) {
      <p class="alert warning load-failure">
        "Loading bin-list.csv from the site failed. {reason}"
      </p>
    }
    if not cooperative.differences.is_empty() { <DifferenceTable/> }
    <ListTable on.choose={@editing = list.item_with(value).map(item => Editing.existing(item))}/>
    <p class="muted">
      "Changes are saved in this browser only. To use the list on another device, download it and open it there."
    </p>
    <p class="muted">
      "To publish it for every resident, put the download in this page’s folder on the site, under just the name bin-list.csv. Each phone fetches it whenever it loads the page, so to correct the list, replace that file."
    </p>
    match @editing {
      some(:new_object) => <Editor original={none} on.close={@editing = none}/>
      some(:existing(item)) => <Editor original={item} on.close={@editing = none}/>
      none => {}
    }
  </div>
}
