// The parts in which this browser's own list differs from the published one.
import fields
import extra/data_table { column }
import ../comparison { Difference }
import ../cooperative
import ../waste { Bin }
import ./evidence { BinChip }
import ./revert_button { RevertButton }

// A part has `from` and `to` only if its bin has changed.
data Line { name: Text, change: Text, from: Bin? = none, to: Bin? = none }
Line is fields.Fields

fn Line.of(difference: Difference) -> Line {
  name = difference.name()
  match difference {
    :added(_) => Line { name, change: "Added" }
    :removed(_) => Line { name, change: "Removed" }
    :changed(before, after) if before.bin == after.bin => Line { name, change: "Changed" }
    :changed(before, after) => Line { name, change: "Changed", from: before.bin, to: after.bin }
  }
}

const columns = [
  column("name", "Part", cell_class: "wrap"),
  column("change", "Difference"),
  column("to", "Change of bin"),
  data_table.actions_column("Revert", width: 96),
]

pub view DifferenceTable() {
  live lines = cooperative.differences.map(it => Line.of(it))
  live table = data_table.table(@lines, line => "{line.name}", columns)

  // A reverted row goes, and this takes the focus from its button.
  <section class="stack differences" tabindex="-1">
    <h3>"{@lines.size.with_noun("difference", "differences")} from the published list"</h3>
    <data_table.Table table={@table} label="Differences from the published list">
      view cell(line, field) {
        if field == "actions" {
          <RevertButton part_name={line.name}/>
        } else if field != "to" {
          "{@table.cell_text(line, field)}"
        } else if line.from is some(from) and line.to is some(to) {
          <span><BinChip bin={from}/>" to "<BinChip bin={to}/></span>
        }
      }
    </data_table.Table>
    <data_table.Footer table={@table} label="Pages of differences"/>
  </section>
}
