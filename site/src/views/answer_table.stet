// Every answer that the resident has given, so that they can check any count for themselves.
import fields
import extra/data_table { DataTable, column }
import ../finding { Answer }
import ../resident
import ./evidence { BinChip, Mark, PartLabel, mark_text }

type Result = wrong | right

// The search only reads fields, so the words that the cells draw have fields of their own.
data Line {
  number: Int,
  answer: Answer,
  result: Result,
  traits: Text,
  chosen_label: Text,
  listed_label: Text,
  mark: Text,
}

Line is fields.Fields

fn Line.of(number: Int, answer: Answer) -> Line {
  Line {
    number,
    answer,
    result: if answer.is_right() { :right } else { :wrong },
    traits: answer.part.traits(),
    chosen_label: answer.chosen.label,
    listed_label: answer.part.bin.label,
    mark: mark_text(answer),
  }
}

const columns = [
  column("answer.part.name", "Part", cell_class: "wrap", also_shows: [
    "traits", "answer.part.note",
  ]),
  column("answer.chosen", "You chose", also_shows: ["chosen_label"]),
  column("answer.part.bin", "The list says", also_shows: ["listed_label"]),
  column("result", "Result", filter: true, also_shows: ["mark"]),
]

pub view AnswerTable() {
  live lines = List.filled_by(resident.answers.size, at => Line.of(at, resident.answers[at]))
  live table = data_table.table(@lines, line => "{line.number}", columns, default_sort: "result")

  <DataTable table={@table} label="All your answers">
    view cell(line, field) {
      match field {
        "answer.part.name" => <PartLabel part={line.answer.part} detail={line.traits}/>
        "answer.chosen" => <BinChip bin={line.answer.chosen}/>
        "answer.part.bin" => <BinChip bin={line.answer.part.bin}/>
        else => <Mark answer={line.answer}/>
      }
    }
  </DataTable>
}
