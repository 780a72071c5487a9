// One of the resident's rules, with its evidence on one side and what breaks it on the other.
import icons { Icon }
import ../cooperative
import ../deal
import ../finding { Answer, Finding }
import ../resident
import ../standing
import ./evidence { BinChip, Mark, RuleQuote, Tile }
import ./hand

const max_answers_shown = 10
const max_counterexamples_shown = 8

pub view RuleCard(finding: Finding, lead: Str, is_first: Bool = false) {
  <article class="rule-card" class.first={is_first} data-bin={finding.rule.bin}>
    <header>
      <p class="eyebrow">{lead}</p>
      <RuleQuote finding={finding}/>
    </header>
    <section class="followed">
      <h4>"Where you followed it"</h4>
      <AnswerTiles answers={finding.explained}/>
      if not finding.contrary.is_empty() {
        <h4>"Where you didn’t"</h4>
        <AnswerTiles answers={finding.contrary} class="contrary"/>
      }
    </section>
    <section class="broken">
      if finding.counterexamples.is_empty() {
        <h4>"Nothing breaks it"</h4>
        <p class="holds">
          <Icon name={icons.badge_check}/>
          "{cooperative.list_title} agrees with this rule every time. Keep it."
        </p>
      } else {
        <h4>"What breaks it"</h4>
        <Counterexamples finding={finding}/>
        <Offer finding={finding} is_main={is_first}/>
      }
    </section>
  </article>
}

view AnswerTiles(answers: List<Answer>, ...ul) {
  earlier = max(0, answers.size - max_answers_shown)

  <ul class="tiles" ...>
    for at, answer in answers[earlier..] key at {
      <Tile part={answer.part}><Mark answer={answer}/></Tile>
    }
  </ul>
  if earlier > 0 {
    <p class="earlier muted">"… and {earlier.with_noun("earlier answer", "earlier answers")}."</p>
  }
}

view Counterexamples(finding: Finding) {
  live parts = standing.in_order(finding.counterexamples, resident.answers)

  <p class="summary">
    if @parts.size == 1 {
      "1 thing on the list fits the rule but belongs in another bin."
    } else {
      "{@parts.size} things on the list fit the rule but belong in another bin."
    }
  </p>
  <ul class="tiles">
    for part in @parts[..min(@parts.size, max_counterexamples_shown)] {
      <Tile part={part}>
        // The bin of one that hasn't been tried is kept back for the resident to guess.
        if standing.of(part, resident.answers) == :untried {
          <span class="unknown">"Which bin?"</span>
        } else {
          <BinChip bin={part.bin}/>
        }
      </Tile>
    }
  </ul>
  if @parts.size > max_counterexamples_shown {
    <p class="more muted">"… and {@parts.size - max_counterexamples_shown} more."</p>
  }
}

view Offer(finding: Finding, is_main: Bool) {
  live offered = deal.counterexamples(finding, resident.answers).size

  if @offered == 0 {
    <p class="holds">
      <Icon name={icons.badge_check}/>"You have put each of them in its right bin."
    </p>
  } else {
    <button class="large" class.primary={is_main} on.click={hand.begin_counterexamples(finding)}>
      "Sort {@offered.with_noun("counterexample", "counterexamples")}"
    </button>
  }
}
