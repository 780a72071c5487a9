// The resident's drill, as it's saved in this browser, and all that follows from it.
import storage
import ./cooperative
import ./deal
import ./diagnosis
import ./drill { Drill }
import ./finding { Finding }
import ./waste { Bin }

live store = storage.slot("drill", Drill())

pub live progress = @store.value
pub live round = @progress.round
pub live answers = @progress.answers(cooperative.list)
pub live findings = diagnosis.findings(@answers, cooperative.list)
pub live former = diagnosis.former(@progress.tested, @answers, cooperative.list)

pub fn begin_objects() {
  hand = deal.objects(cooperative.list, @answers, Random.below(1_000_000_000))
  @store.change(it => it.begin(none, hand.map(item => "{item.body.name}")))
}

pub fn begin_counterexamples(finding: Finding) {
  hand = deal.counterexamples(finding, @answers)
  @store.change(it => it.begin(finding.rule, hand.map(part => "{part.name}")))
}

pub fn pull_off(name: Str) { @store.change(it => it.pull_off(name)) }

pub fn throw(name: Str, chosen: Bin) {
  list = cooperative.list
  @store.change(it => it.throw(list, name, chosen))
}

pub fn undo() { @store.change(it => it.undo()) }
