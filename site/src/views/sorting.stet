// The screen where a resident sorts.
import icons { Icon }
import ../cooperative
import ../navigation
import ../resident
import ./bins { Bins }
import ./carrying
import ./counter { Counter }
import ./drawing { Drawing }
import ./hand

pub view Sorting() {
  live current = resident.round.current(cooperative.list)

  <section class="kitchen" aria-label="Kitchen">
    <div class="scene">
      if not resident.round.names.is_empty() { <RoundBar/> }
      if @current is some(item) {
        <Counter key={item.body.name} item={item}/>
      } else if resident.round.names.is_empty() {
        <Welcome/>
      } else {
        <RoundOver/>
      }
    </div>
    <p class="prompt" role="status" class.refused={hand.outcome is some(:refused(_))}>{prompt()}</p>
    <Bins is_open={@current is not none}/>
  </section>
  <p class="help muted">
    "Drag each piece to a bin, or tap the piece and then the bin. Take-back is for whatever returns to a shop or a recycling yard. "
    <span class="wide-only">
      "Keys: "
      <kbd>"1"</kbd>
      " to "
      <kbd>"6"</kbd>
      " throw, "
      <kbd>"P"</kbd>
      " pulls off and "
      <kbd>"U"</kbd>
      " undoes."
    </span>
  </p>
}

fn prompt() -> Text {
  // A lid that's dragged straight off has no tag yet to say what it's made of.
  if carrying.held is some(held) { return "{held.part.name}: {held.part.traits()}" }
  if hand.outcome is some(:refused(reason)) { return reason }
  piece = hand.in_hand else return ""
  if piece.role == :body and hand.pieces.any(other => other.is_attached) {
    return "{piece.part.name}: this one comes apart."
  }

  "{piece.part.name}: which bin is it?"
}

view RoundBar() {
  live lineup = resident.round.lineup(cooperative.list)
  live done = @lineup.count(item => resident.round.is_done_with(item))

  <header class="round-bar">
    <p class="progress">
      <span class="dots" aria-hidden="true">
        for at in 0..@lineup.size { <i class.done={at < @done}></i> }
      </span>
      "{@done} of {@lineup.size} sorted"
    </p>
    <button class="small" disabled={not resident.progress.can_undo()} on.click={hand.undo()}>
      <Icon name={icons.undo_2}/>"Undo"
    </button>
  </header>
}

view Welcome() {
  // Every seventh object makes a varied row, whatever the caretaker has listed.
  live shelf = cooperative.list.items.chunks(7).map(chunk => chunk[0].body)

  <div class="welcome">
    <div class="notice">
      <h2>"You already sort by a rule. Let’s find it."</h2>
      <p>
        "Throw a few things away, just as you would at home. Then see the rule that you were following, and what breaks it."
      </p>
      <button class="primary large" on.click={hand.begin_objects()}>"Start sorting"</button>
    </div>
    <div class="shelf">
      for part in @shelf[..min(@shelf.size, 7)] { <Drawing part={part}/> }
    </div>
  </div>
}

view RoundOver() {
  <div class="notice">
    <h2>"The counter is clear."</h2>
    <p>
      if resident.findings.is_empty() {
        "No rule stands out yet, but you can see how you did."
      } else {
        "There is a pattern in the way you sort."
      }
    </p>
    <button class="primary large" autofocus on.click={navigation.show(:rules)}>
      if resident.findings.is_empty() { "See how I did" } else { "Show me my rule" }
    </button>
  </div>
}
