// What the resident is doing at the counter, which isn't saved.
import ../cooperative
import ../finding { Answer, Finding }
import ../navigation
import ../resident
import ../round { Piece }
import ../waste { Bin, Part }

// The name of the piece that was last picked.
var picked: Text? = none

// What happened at the last throw. `turn` tells two alike apart, so that each is animated.
pub type Outcome = landed(Part, Bin) | refused(Text)
pub var outcome: Outcome? = none
pub var turn = 0

// A counterexample is marked as soon as it's thrown, and the next waits until that has been read.
pub live verdict: Answer? = match @outcome {
  some(:landed(part, _)) => resident.round.verdict(resident.answers, part.name)
  else => none
}

pub live pieces: List<Piece> = if @verdict is none {
  resident.round.pieces(cooperative.list)
} else {
  []
}

// The piece that a press on a bin throws. Unless one was picked, loose lids and sleeves go first.
pub live in_hand = {
  loose = @pieces.filter(piece => not piece.is_attached)
  if loose.first_where(piece => @picked == piece.part.name) is some(piece) {
    piece
  } else {
    loose.last()
  }
}

pub fn clear() { (@picked, @outcome) = (none, none) }

pub fn begin_objects() {
  clear()
  resident.begin_objects()
  navigation.show(:sorting)
}

pub fn begin_counterexamples(finding: Finding) {
  clear()
  resident.begin_counterexamples(finding)
  navigation.show(:sorting)
}

// Takes a piece in hand, pulling it off if it's attached.
pub fn pick(piece: Piece) {
  if piece.is_attached { resident.pull_off(piece.part.name) }
  (@picked, @outcome) = (piece.part.name, none)
}

pub fn throw(piece: Piece, bin: Bin) {
  clear()
  @turn += 1
  resident.throw(piece.part.name, bin) catch refusal {
    @outcome = :refused(match refusal {
      :still_covered(role) => "Pull the {role.name} off first. It might belong in another bin."
      :not_on_counter => "That has been sorted already."
    })

    return
  }

  @outcome = :landed(piece.part, bin)
}

pub fn throw_in(bin: Bin) {
  if @in_hand is some(piece) { throw(piece, bin) }
}

pub fn undo() {
  if not resident.progress.can_undo() { return }
  clear()
  @picked = resident.round.sorted.last()
  resident.undo()
}
