// Every answer that the resident has given, so that they can check any count for themselves.
import fields
import extra/data_table { DataTable, column }
import ../finding { Answer }
import ../resident
import ./evidence { BinChip, Mark, PartLabel }

type Result = wrong | right

data Line { number: Int, answer: Answer, result: Result }
Line is fields.Fields

const columns = [
  column("answer.part.name", "Part", cell_class: "wrap"),
  column("answer.chosen", "You chose"),
  column("answer.part.bin", "The list says"),
  column("result", "Result", filter: true),
]

pub view AnswerTable() {
  live lines = List.filled_by(resident.answers.size, number => {
    answer = resident.answers[number]
    Line { number, answer, result: if answer.is_right() { :right } else { :wrong } }
  })

  live table = data_table.table(@lines, line => "{line.number}", columns, default_sort: "result")

  <DataTable table={@table} label="All your answers">
    view cell(line, field) {
      match field {
        "answer.part.name" => <PartLabel
          part={line.answer.part}
          detail={line.answer.part.traits()}
        />
        "answer.chosen" => <BinChip bin={line.answer.chosen}/>
        "answer.part.bin" => <BinChip bin={line.answer.part.bin}/>
        else => <Mark answer={line.answer}/>
      }
    }
  </DataTable>
}
