// The screen where a resident sorts.
import icons { Icon }
import ../cooperative
import ../finding { Finding }
import ../navigation
import ../resident
import ./bins { Bins }
import ./carrying
import ./counter { Counter }
import ./drawing { Assembled }
import ./evidence { RuleQuote }
import ./hand
import ./verdict { Verdict }

pub view Sorting() {
  live current = resident.round.current(cooperative.list)

  <section class="kitchen light" aria-label="Kitchen">
    if resident.round.testing is some(rule) {
      <div class="on-trial">
        <RuleQuote finding={Finding.of(rule, resident.answers, cooperative.list)}/>
        <p>"Everything in this round breaks it."</p>
      </div>
    }
    <div class="scene">
      if not resident.round.names.is_empty() { <RoundBar/> }
      if hand.verdict is some(answer) {
        <Verdict answer={answer}/>
      } else if @current is some(item) {
        <Counter key={item.body.name} item={item}/>
      } else if resident.round.names.is_empty() {
        <Welcome/>
      } else {
        <RoundOver/>
      }
    </div>
    <p class="prompt" role="status" class.refused={hand.outcome is some(:refused(_))}>{prompt()}</p>
    <Bins is_open={hand.in_hand is not none}/>
  </section>
  <p class="help muted">
    "Drag each piece to a bin, or tap the piece and then the bin. Take-back is for whatever returns to a shop or a recycling yard. "
    <span class="wide-only">
      "Keys: "
      <kbd>"1"</kbd>
      " to "
      <kbd>"6"</kbd>
      " throw, "
      <kbd>"P"</kbd>
      " pulls off and "
      <kbd>"U"</kbd>
      " undoes."
    </span>
  </p>
}

fn prompt() -> Text {
  // A lid that's dragged straight off has no tag yet to say what it's made of.
  if carrying.held is some(held) { return "{held.part.name}: {held.part.traits()}" }
  if hand.outcome is some(:refused(reason)) { return reason }
  if hand.verdict is some(answer) {
    return "You chose {answer.chosen.label.lower_ascii()}, and the list says {answer.part.bin.label.lower_ascii()}."
  }

  piece = hand.in_hand else return ""
  if piece.role == :body and hand.pieces.any(other => other.is_attached) {
    return "{piece.part.name}: this one comes apart."
  }

  "{piece.part.name}: which bin is it?"
}

view RoundBar() {
  live lineup = resident.round.lineup(cooperative.list)
  live done = @lineup.count(item => resident.round.is_done_with(item))

  <header class="round-bar">
    <p class="progress">
      <span class="dots" aria-hidden="true">
        for at in 0..@lineup.size { <i class.done={at < @done}></i> }
      </span>
      "{@done} of {@lineup.size} sorted"
    </p>
    if resident.round.testing is none {
      <button class="small" disabled={not resident.progress.can_undo()} on.click={hand.undo()}>
        <Icon name={icons.undo_2}/>"Undo"
      </button>
    }
  </header>
}

view Welcome() {
  // Every seventh object makes a varied row, whatever the caretaker has listed.
  live shelf = cooperative.list.items.chunks(7).map(chunk => chunk[0])

  <div class="welcome">
    <div class="notice">
      <h2>"You already sort by a rule. Let’s find it."</h2>
      <p>
        "Throw a few things away, just as you would at home. Then see the rule that you were following, and what breaks it."
      </p>
      if cooperative.list.items.is_empty() {
        <p class="alert">
          "{cooperative.list_title} is empty. The caretaker has to add something first."
        </p>
      } else {
        <button class="primary large" on.click={hand.begin_objects()}>"Start sorting"</button>
      }
    </div>
    <div class="shelf">
      for item in @shelf[..min(@shelf.size, 7)] key item.body.name { <Assembled item={item}/> }
    </div>
  </div>
}

view RoundOver() {
  (message, next_step) = if resident.round.testing is not none {
    ("Those answers count too, so your rule may have changed.", "Show my rules now")
  } else if resident.findings.is_empty() {
    ("No rule stands out yet, but you can see how you did.", "See how I did")
  } else {
    ("There is a pattern in the way you sort.", "Show me my rule")
  }

  <div class="notice">
    <h2>"The counter is clear."</h2>
    <p>{message}</p>
    <button class="primary large" autofocus on.click={navigation.show(:rules)}>{next_step}</button>
  </div>
}
