// The small pieces that rules and parts are shown with.
import icons { Icon }
import ../finding { Answer, Finding }
import ../waste { Bin, Part }
import ./drawing { Drawing }

// A rule is never stated anywhere but here, so it always comes with its count.
pub view RuleQuote(finding: Finding, ...div) {
  <div class="quote" data-bin={finding.rule.bin} ...>
    <h3>"“{finding.rule.sentence()}”"</h3>
    <p class="count">
      "It explains "
      <strong>
        "{finding.explained.size} of your {finding.covered().with_noun("answer", "answers")}"
      </strong>
      " about such things."
    </p>
  </div>
}

pub view BinChip(bin: Bin) {
  <span class="bin-chip" data-bin={bin}>{bin.label}</span>
}

// Whether the list agrees with an answer.
pub view Mark(answer: Answer) {
  if answer.is_right() {
    <span class="mark success"><Icon name={icons.check}/>{mark_text(answer)}</span>
  } else {
    <span class="mark danger"><Icon name={icons.x}/>{mark_text(answer)}</span>
  }
}

pub fn mark_text(answer: Answer) -> Text {
  if answer.is_right() { "Right" } else { "Not {answer.chosen.label.lower_ascii()}" }
}

// A part in a `<ul class="tiles">`, with `children` under its name.
pub view Tile(part: Part, children: view(), ...li) {
  <li class="tile" ...>
    <Drawing part={part} class="plate"/>
    <span class="name">{part.name}</span>
    children()
  </li>
}

// A part in a table's cell.
pub view PartLabel(part: Part, detail: Str) {
  <div class="part-label">
    <Drawing part={part} class="plate"/>
    <div>
      <strong>{part.name}</strong> " " <small>{detail}</small>
      <p>{part.note}</p>
    </div>
  </div>
}
