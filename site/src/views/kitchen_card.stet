// The personal reminder, laid out as the sheet that gets printed.
import icons { Icon }
import ../cooperative
import ../navigation
import ../printer { Printer }
import ../reminder { Warning }
import ../resident
import ../waste { Bin, Part }
import ./drawing { Drawing }
import ./evidence { BinChip, RuleQuote }
import ./list_notes { ListNotes }

pub view KitchenCard() {
  if resident.answers.is_empty() {
    <div class="empty">
      <h2>"Your card is still blank"</h2>
      <p>"Sort a few things first. The card then lists what you should watch out for."</p>
      <button class="primary" on.click={navigation.show(:sorting)}>"Go to the counter"</button>
    </div>
  } else {
    <div class="controls screen-only">
      <label>
        "Whose kitchen is it for?"
        <input
          maxlength="30"
          autocomplete="given-name"
          value={resident.name}
          on.input={resident.rename(value)}
        />
      </label>
      <button class="primary large" on.click={Printer.print_page()}>
        <Icon name={icons.printer}/>"Print the card"
      </button>
    </div>
    <Sheet/>
  }
}

view Sheet() {
  card = resident.card

  <article class="sheet light">
    <header>
      <div class="topline"><p class="eyebrow">"Which bin is it?"</p><ListNotes/></div>
      <h2>
        if resident.name.is_blank() {
          "For your kitchen"
        } else {
          "For {resident.name.trim()}’s kitchen"
        }
      </h2>
      <p>"Pull lids and sleeves off first. Each piece has its own bin."</p>
    </header>
    for warning in card.warnings key warning.finding.rule.sentence() {
      <WarningSection warning={warning}/>
    }
    if not card.slips.is_empty() {
      <section class="slips">
        <h3>"These caught you out"</h3>
        <Entries parts={card.slips} more={card.more_slips}/>
      </section>
    }
    if not card.sound_rules.is_empty() {
      <section class="sound">
        <p class="eyebrow">"True for everything on the list"</p>
        for finding in card.sound_rules key finding.rule.sentence() {
          <RuleQuote finding={finding}/>
        }
      </section>
    }
    if card.warnings.is_empty() and card.slips.is_empty() {
      <p>"Nothing has caught you out so far."</p>
    }
    <footer>
      for bin in Bin.all {
        <span><BinChip bin={bin}/><small lang="de">{bin.german}</small></span>
      }
    </footer>
  </article>
}

view WarningSection(warning: Warning) {
  <section class="warning-section" data-bin={warning.finding.rule.bin}>
    <div class="rule">
      <RuleQuote finding={warning.finding}/>
      <span class="stamp">
        if reminder.is_mostly_wrong(warning.finding, cooperative.list) {
          "Mostly wrong"
        } else {
          "Except"
        }
      </span>
    </div>
    <Entries
      parts={warning.exceptions}
      more={warning.finding.counterexamples.size - warning.exceptions.size}
    />
  </section>
}

view Entries(parts: List<Part>, more: Int) {
  <ul class="entries">
    for part in parts {
      <li>
        <Drawing part={part} class="plate"/>
        <div>
          <p class="title"><strong>{part.name}</strong> " " <BinChip bin={part.bin}/></p>
          <p class="note">{part.note}</p>
        </div>
      </li>
    }
  </ul>
  if more > 0 { <p class="more">"… and {more} more."</p> }
}
