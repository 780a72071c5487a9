// What the cooperative's list says about a counterexample that has just been thrown.
import ../finding { Answer }
import ./drawing { Drawing }
import ./evidence { Mark }
import ./hand

pub view Verdict(answer: Answer) {
  part = answer.part

  <div class="verdict" data-bin={part.bin}>
    <Drawing part={part} class="plate"/>
    <div class="words">
      <Mark answer={answer}/>
      <h2>"{part.name}: it goes " <mark>{part.bin.destination}</mark> "."</h2>
      if not part.note.is_blank() { <p id="reason">{part.note}</p> }
      <button class="primary large" autofocus aria-describedby="reason" on.click={hand.clear()}>
        "Next"
      </button>
    </div>
  </div>
}
