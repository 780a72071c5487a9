// One of the resident's rules, with its evidence on one side and what breaks it on the other.
import icons { Icon }
import ../finding { Answer, Finding }
import ../resident
import ../standing
import ./evidence { BinChip, RuleQuote, Tile }

const max_counterexamples_shown = 8

pub view RuleCard(finding: Finding, is_first: Bool) {
  <article class="rule-card" class.first={is_first} data-bin={finding.rule.bin}>
    <header>
      <p class="eyebrow">
        if is_first { "You seem to follow this rule" } else { "And this one" }
      </p>
      <RuleQuote finding={finding}/>
    </header>
    <section class="followed">
      <h4>"Where you followed it"</h4>
      <AnswerTiles answers={finding.explained}/>
      if not finding.contrary.is_empty() {
        <h4>"Where you didn’t"</h4>
        <AnswerTiles answers={finding.contrary} class="contrary"/>
      }
    </section>
    <section class="broken">
      if finding.counterexamples.is_empty() {
        <h4>"Nothing breaks it"</h4>
        <p class="holds">
          <Icon name={icons.badge_check}/>
          "The cooperative’s list agrees with this rule every time. Keep it."
        </p>
      } else {
        <h4>"What breaks it"</h4>
        <Counterexamples finding={finding}/>
      }
    </section>
  </article>
}

view AnswerTiles(answers: List<Answer>, ...ul) {
  <ul class="tiles" ...>
    for at, answer in answers key at {
      <Tile part={answer.part}>
        if answer.is_right() {
          <span class="mark success"><Icon name={icons.check}/>"Right"</span>
        } else {
          <span class="mark danger">
            <Icon name={icons.x}/>"Not {answer.chosen.label.lower_ascii()}"
          </span>
        }
      </Tile>
    }
  </ul>
}

view Counterexamples(finding: Finding) {
  live parts = standing.in_order(finding.counterexamples, resident.answers)

  <p class="summary">
    if @parts.size == 1 {
      "1 thing on the list fits the rule but belongs in another bin."
    } else {
      "{@parts.size} things on the list fit the rule but belong in another bin."
    }
  </p>
  <ul class="tiles">
    for part in @parts[..min(@parts.size, max_counterexamples_shown)] {
      <Tile part={part}>
        // The bin of one that hasn't been tried is kept back for the resident to guess.
        if standing.of(part, resident.answers) == :untried {
          <span class="unknown">"Which bin?"</span>
        } else {
          <BinChip bin={part.bin}/>
        }
      </Tile>
    }
  </ul>
  if @parts.size > max_counterexamples_shown {
    <p class="more muted">"… and {@parts.size - max_counterexamples_shown} more."</p>
  }
}
