// The screen that tells a resident which rules they follow.
import widgets/dialog
import ../cooperative
import ../inference
import ../navigation
import ../resident
import ./answer_table { AnswerTable }
import ./hand
import ./moved_parts { MovedParts }
import ./rule_card { RuleCard }

pub view Rules() {
  live right = resident.answers.count(answer => answer.is_right())

  <div class="stack rules">
    if not resident.moved.is_empty() { <MovedParts/> }
    <header class="screen-header">
      <hgroup>
        <h2>"Your rules"</h2>
        if not resident.answers.is_empty() {
          <p class="score">
            "{cooperative.list_title} agrees with {@right} of your {resident.answers.size.with_noun("answer", "answers")}."
          </p>
        }
      </hgroup>
      <div class="row">
        if resident.has_anything_saved {
          <button class="ghost" on.click={await start_over()}>"New resident"</button>
        }
        if not resident.answers.is_empty() {
          <button on.click={navigation.show(:card)}>"Make my kitchen card"</button>
        }
        <KeepSorting/>
      </div>
    </header>
    for at, finding in resident.findings key finding.rule.sentence() {
      lead = if at == 0 { "You seem to follow this rule" } else { "And this one" }
      <RuleCard finding={finding} lead={lead} is_first={at == 0}/>
    }
    for finding in resident.former key finding.rule.sentence() {
      <RuleCard finding={finding} lead="You tested this one earlier"/>
    }
    if resident.findings.is_empty() and resident.former.is_empty() {
      <div class="empty">
        <h3>
          if resident.answers.is_empty() { "Nothing sorted yet" } else { "No rule stands out yet" }
        </h3>
        <p>
          "A rule shows up here once it explains at least {inference.min_answers} of your answers, and you have mostly kept to it."
        </p>
      </div>
    }
    if not resident.answers.is_empty() {
      <header class="screen-header"><h2>"All your answers"</h2></header>
      <AnswerTable/>
    }
  </div>
}

view KeepSorting() {
  if resident.round.current(cooperative.list) is not none {
    <button on.click={navigation.show(:sorting)}>"Back to the counter"</button>
  } else {
    <button on.click={hand.begin_objects()}>
      if resident.answers.is_empty() { "Start sorting" } else { "Sort more things" }
    </button>
  }
}

fn start_over() {
  is_sure = await dialog.confirm(
    "Start over for a new resident?",
    detail: "These answers and the kitchen card will be erased. {cooperative.list_title} stays.",
    accept: "Start over",
    is_destructive: true,
  )
  if not is_sure { return }
  hand.clear()
  resident.start_over()
  navigation.show(:sorting)
}
