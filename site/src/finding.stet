// A rule together with its evidence. The page shows a rule only as a Finding, and only `Finding.of`
// can make one, so a rule's counts and counterexamples are always worked out in the same way.
import ./catalog { Catalog }
import ./rule { Rule }
import ./waste { Bin, Part }

// One of the resident's answers: the part, as the list describes it now, and where they put it.
pub data Answer { part: Part, chosen: Bin }

pub fn Answer.is_right(self) -> Bool { @chosen == @part.bin }

pub fn Answer.follows(self, rule: Rule) -> Bool {
  rule.condition.fits(@part) and @chosen == rule.bin
}

pub fn Answer.contradicts(self, rule: Rule) -> Bool {
  rule.condition.fits(@part) and @chosen != rule.bin
}

pub type Finding {
  pub readonly rule: Rule,
  pub readonly explained: List<Answer>,
  pub readonly contrary: List<Answer>,
  pub readonly counterexamples: List<Part>,
}
  claim every answer in @explained {
    @rule.condition.fits(answer.part) and answer.chosen == @rule.bin
  }
  claim every part in @counterexamples { @rule.condition.fits(part) and part.bin != @rule.bin }

// Whether a finding has all of its rule's evidence and counterexamples, and nothing else.
pub spec fn Finding.is_true_to(self, answers: [Answer], list: Catalog) -> Bool {
  Rule { condition, bin } = @rule
  @explained == answers.filter(answer => condition.fits(answer.part) and answer.chosen == bin)
    and @contrary == answers.filter(answer => condition.fits(answer.part) and answer.chosen != bin)
    and @counterexamples == list.parts.filter(part => condition.fits(part) and part.bin != bin)
}

pub fn Finding.of(rule: Rule, answers: [Answer], list: Catalog) -> Finding {
  claim result.rule == rule
  claim result.is_true_to(answers, list)
  claim result.explained.size
    == answers.count(answer => rule.condition.fits(answer.part) and answer.chosen == rule.bin)
  claim result.covered() == answers.count(answer => rule.condition.fits(answer.part))

  // No counterexample is invented, and none is left out.
  claim every part: Part {
    result.counterexamples.has(part)
      == (list.parts.has(part) and rule.condition.fits(part) and part.bin != rule.bin)
  }

  Finding {
    rule,
    explained: answers.filter(answer => answer.follows(rule)),
    contrary: answers.filter(answer => answer.contradicts(rule)),
    counterexamples: list.parts.filter(part => rule.is_broken_by(part)),
  }
}

// How many answers the rule has something to say about.
pub fn Finding.covered(self) -> Int { @explained.size + @contrary.size }

// How many times following the rule put something in the wrong bin.
pub fn Finding.mistakes(self) -> Int {
  claim result == @explained.count(answer => answer.part.bin != @rule.bin)

  @explained.count(answer => not answer.is_right())
}

// The harm that a wrong counterexample would do: teaching someone to avoid the bin that's right.
pub proof fn nobody_is_warned_off_the_right_bin(rule: Rule, answers: [Answer], list: Catalog) {
  claim every part in Finding.of(rule, answers, list).counterexamples {
    list.part(part.name) is some(listed) and listed.bin != rule.bin
  }
}
