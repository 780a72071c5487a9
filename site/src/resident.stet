// The resident's drill, as it's saved in this browser, and all that follows from it.
import storage
import ./cooperative
import ./deal
import ./diagnosis
import ./drill { Drill }
import ./finding { Finding }
import ./reminder
import ./waste { Bin }

live store = storage.slot("drill", Drill())
live saved_name = storage.slot("name", "")

pub live name = @saved_name.value
pub live progress = @store.value
pub live round = @progress.round
pub live answers = @progress.answers(cooperative.list)
pub live moved = @progress.moved(cooperative.list)
pub live findings = diagnosis.findings(@answers, cooperative.list)
pub live former = diagnosis.former(@progress.tested, @answers, cooperative.list)

// Answers that don't count are still saved, and would count for the next resident if their parts
// came back on the list.
pub live has_anything_saved = @progress != Drill() or not @name.is_empty()

pub live card =
  reminder.of(@findings, @answers, cooperative.list, outgrown: @former, tested: @progress.tested)

pub fn rename(typed: Str) { @saved_name.set(typed) }

pub fn start_over() {
  @store.set(Drill())
  rename("")
}

pub fn begin_objects() {
  hand = deal.objects(cooperative.list, @answers, Random.below(1_000_000_000))
  @store.change(it => it.begin(none, hand.map(item => "{item.body.name}")))
}

pub fn begin_counterexamples(finding: Finding) {
  hand = deal.counterexamples(finding, @answers)
  @store.change(it => it.begin(finding.rule, hand.map(part => "{part.name}")))
}

pub fn pull_off(part_name: Str) { @store.change(it => it.pull_off(part_name)) }

pub fn throw(part_name: Str, chosen: Bin) {
  list = cooperative.list
  @store.change(it => it.throw(list, part_name, chosen))
}

pub fn undo() { @store.change(it => it.undo()) }
