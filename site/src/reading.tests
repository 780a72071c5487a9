// Reads a rule's sentence as a resident would. It shares nothing with rule.stet, so that a test can
// tell whether a count or a counterexample belongs to the rule that the page states.
import ./waste { Bin, Part }

pub fn is_about(sentence: Str, part: Part) -> Bool {
  (subject, _) = sentence.cut_text(" goes ")
  subject.words().list().all(word => match word {
    "Everything" | "Anything" | "Any" | "item" => true
    "clean" => part.dirt == :clean
    "dirty" => part.dirt != :clean
    "very" => part.dirt == :very_dirty
    "wooden" => part.material == :wood
    else => word == part.material.name or word == part.purpose.name
  })
}

pub fn bin_in(sentence: Str) -> Bin {
  match sentence.cut_text(" goes ").1 else "" {
    "in yellow." => :yellow
    "in blue." => :blue
    "in brown." => :brown
    "in black." => :black
    "in the glass bank." => :glass
    "to take-back." => :take_back
    else => panic("“{sentence}” names no bin")
  }
}
