// The object on the kitchen counter, with a tag under each of its pieces.
import icons { Icon }
import ../picture { Picture }
import ../round { Piece }
import ../waste { Item }
import ./carrying
import ./drawing { Drawing, Placed }
import ./hand

pub view Counter(item: Item) {
  <div class="counter" tabindex="-1">
    for piece in hand.pieces key piece.role {
      <div
        class="piece"
        data-role={piece.role}
        class.attached={piece.is_attached}
        class.in-hand={hand.in_hand == piece}
        class.lifted={carrying.load.has(piece)}
        on.pointerdown={carrying.press(piece, event)}
      >
        <svg class="drawing" viewBox="0 0 100 100" aria-hidden="true">
          <g class="shapes" role="presentation" on.click={hand.pick(piece)}>
            <Placed piece={piece} on_object={item.body.picture}/>
          </g>
        </svg>
        <Tag piece={piece}/>
      </div>
    }
    if carrying.held is some(held) { <Carried held={held} on_object={item.body.picture}/> }
  </div>
}

// What's being dragged, under the pointer.
view Carried(held: Piece, on_object: Picture) {
  <div
    class="carried"
    class.over-bin={carrying.target is not none}
    style.left="{carrying.pointer.x}px"
    style.top="{carrying.pointer.y}px"
  >
    if held.role == :body {
      <svg class="drawing" viewBox="0 0 100 100" aria-hidden="true">
        for piece in carrying.load key piece.role { <Placed piece={piece} on_object={on_object}/> }
      </svg>
    } else {
      <Drawing part={held.part}/>
    }
  </div>
}

view Tag(piece: Piece) {
  <button
    class="tag plain"
    aria-label={
      if piece.is_attached { "Pull off the {piece.role.name}" } else { "{piece.part.name}" }
    }
    aria-describedby="traits-{piece.role.name}"
    aria-pressed={if not piece.is_attached { hand.in_hand == piece }}
    on.click={hand.pick(piece)}
  >
    if piece.is_attached {
      <Icon name={icons.hand_grab}/>
      <strong>"Pull off the {piece.role.name}"</strong>
    } else {
      <strong>{piece.part.name}</strong>
      <small id="traits-{piece.role.name}" class="muted">{piece.part.traits()}</small>
    }
  </button>
}
