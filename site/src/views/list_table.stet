// The cooperative's list as a table, with a row for each part.
import icons { Icon }
import extra/data_table { DataTable, FilterOption, column }
import ../cooperative
import ../list_file { Row }
import ../waste { Bin, Dirt, Material, Purpose }
import ./evidence { BinChip, PartLabel }

const columns = [
  column("name", "Part", cell_class: "wrap", also_shows: ["on", "note"]),
  column("material", "Material", options: Material.all.map(it => option(it.name, it.label))),
  column("purpose", "Purpose", options: Purpose.all.map(it => option(it.name, it.label))),
  column("dirt", "Dirt", options: Dirt.all.map(it => option(it.name, it.label))),
  column("bin", "Bin", options: Bin.all.map(it => option(it.name, it.label))),
  data_table.actions_column("Edit"),
]

fn option(value: Str, label: Str) -> FilterOption { FilterOption { value, label } }

// `on.choose` is sent the name of the part that the caretaker wants to edit.
pub view ListTable(on.choose: Text) {
  live rows = list_file.rows(cooperative.list)
  live table = data_table.table(@rows, row => "{row.name}", columns)

  <DataTable
    table={@table}
    label={cooperative.list_title}
    empty="The list is empty. Add an object to begin."
  >
    view cell(row, field) {
      match field {
        "name" => <PartLabel
          part={row.part()}
          detail={if row.role == :body { "" } else { "{row.role.label} of {row.on}" }}
        />
        "bin" => <BinChip bin={row.bin}/>
        "actions" => {
          <button class="ghost icon" aria-label="Edit {row.name}" on.click={on.choose(row.name)}>
            <Icon name={icons.pencil}/>
          </button>
        }
        else => "{@table.cell_text(row, field)}"
      }
    }
  </DataTable>
}
