// The screen where the caretaker keeps the cooperative's list.
import ../cooperative
import ./list_table { ListTable }

pub view Caretaker() {
  list = cooperative.list

  <div class="stack">
    <header class="screen-header">
      <hgroup>
        <h2>"The cooperative’s list"</h2>
        <p class="totals">
          "{list.items.size.with_noun("object", "objects")} in {list.parts.size.with_noun("part", "parts")}. This list alone decides which bin is right."
        </p>
      </hgroup>
    </header>
    <ListTable/>
  </div>
}
