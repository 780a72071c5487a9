// The cooperative's list as a table, with a row for each part.
import fields
import icons { Icon }
import extra/data_table { DataTable, FilterOption, column }
import ../cooperative
import ../list_file { Row }
import ../waste { Bin, Dirt, Material, Part, Purpose }
import ./evidence { BinChip, PartLabel }

// `detail` is as in "Lid of Jam jar". It's a field so that the search reads it.
data Line { part: Part, detail: Text }
Line is fields.Fields

fn Line.of(row: Row) -> Line {
  Line {
    part: row.part(),
    detail: if row.role == :body { "" } else { "{row.role.label} of {row.on}" },
  }
}

const columns = [
  column("part.name", "Part", cell_class: "wrap", also_shows: ["detail", "part.note"]),
  column("part.material", "Material", options: Material.all.map(it => option(it.name, it.label))),
  column("part.purpose", "Purpose", options: Purpose.all.map(it => option(it.name, it.label))),
  column("part.dirt", "Dirt", options: Dirt.all.map(it => option(it.name, it.label))),
  column("part.bin", "Bin", options: Bin.all.map(it => option(it.name, it.label))),
  data_table.actions_column("Edit"),
]

fn option(value: Str, label: Str) -> FilterOption { FilterOption { value, label } }

// `on.choose` is sent the name of the part that the caretaker wants to edit.
pub view ListTable(on.choose: Text) {
  live lines = list_file.rows(cooperative.list).map(row => Line.of(row))
  live table = data_table.table(@lines, line => "{line.part.name}", columns)

  <DataTable
    table={@table}
    label={cooperative.list_title}
    empty="The list is empty. Add an object to begin."
  >
    view cell(line, field) {
      part = line.part

      match field {
        "part.name" => <PartLabel part={part} detail={line.detail}/>
        "part.bin" => <BinChip bin={part.bin}/>
        "actions" => {
          <button class="ghost icon" aria-label="Edit {part.name}" on.click={on.choose(part.name)}>
            <Icon name={icons.pencil}/>
          </button>
        }
        else => "{@table.cell_text(line, field)}"
      }
    }
  </DataTable>
}
