// Dragging a piece from the counter. Nothing is saved until the drop, so a drag that's interrupted
// leaves everything as it was.
import page
import extra/sortable/dragging
import ../round { Piece }
import ../waste { Bin }
import ./hand

pub var held: Piece? = none

// The bin that the held piece is over.
pub var target: Bin? = none

live drag =
  dragging.drag<Piece>(on.lift: lift(value), on.follow: aim(), on.drop: drop(), on.cancel: let_go())

pub live pointer = @drag.pointer

// An object takes along whatever is still attached to it.
pub live load: List<Piece> = match @held {
  some(piece) => hand.pieces.filter(it => it == piece or (piece.role == :body and it.is_attached))
  none => []
}

// Every piece counts as a handle, so a finger lifts it without resting on it first.
pub fn press(piece: Piece, event: PointerEvent) {
  @drag.begin(piece, event.handle, on_handle: true)
}

fn lift(piece: Piece) {
  @held = piece
  aim()
}

fn aim() {
  @target = Bin.all.first_where(bin => is_under_pointer("#bin-{bin.name}"))
}

fn is_under_pointer(selector: Str) -> Bool {
  box = page.rect(selector) else return false
  box.x <= @pointer.x < box.x + box.width and box.y <= @pointer.y < box.y + box.height
}

fn drop() {
  aim()
  if @held is some(piece) and hand.pieces.has(piece) {
    if @target is some(bin) { hand.throw(piece, bin) } else { hand.pick(piece) }
  }

  let_go()
}

fn let_go() { (@held, @target) = (none, none) }
