// Draws a part.
import ./art/containers { Containers }
import ./art/covers { Covers }
import ./art/household { Household }
import ./art/leftovers { Leftovers }
import ./art/paper { Paper }
import ../picture { Picture }
import ../round { Piece }
import ../waste { Item, Material, Part, Role }

// The colour of a drawing that could be of any material, such as a cap or a tray.
table tint(material: Material) -> Literal {
  :plastic   => "#7fcfd0"
  :paper     => "#d3b27c"
  :glass     => "#d9efec"
  :metal     => "#c5ced6"
  :organic   => "#8aa84f"
  :ceramic   => "#f1ece1"
  :wood      => "#d9a566"
  :fabric    => "#e9a58f"
  :composite => "#b79be0"
}

// The part's shapes with its dirt on them, for inside an `<svg class="drawing">`.
view Shapes(part: Part) {
  <use href="#art-{part.picture.name}" style.color={tint(part.material)}/>
  if part.dirt != :clean {
    <use href="#art-{part.dirt.name}" x="46" y={part.picture.waist}/>
  }
}

pub view Drawing(part: Part, ...svg) {
  <svg class="drawing" viewBox="0 0 100 100" aria-hidden="true" ...><Shapes part={part}/></svg>
}

// An object with its lid and its sleeve on.
pub view Assembled(item: Item, ...svg) {
  <svg class="drawing" viewBox="0 0 100 100" aria-hidden="true" ...>
    for role in Role.all {
      part = item.part(role) else continue
      <Placed
        piece={Piece { part, role, is_attached: role != :body }}
        on_object={item.body.picture}
      />
    }
  </svg>
}

// Scales a lid or a sleeve to fit its object, and puts it there or down on the counter.
pub view Placed(piece: Piece, on_object: Picture) {
  (width, height) = scale(piece, on_object)
  y = if not piece.is_attached {
    picture.ground - (picture.foot(piece.part.picture) - 50.0) * height
  } else if piece.role == :lid {
    on_object.mouth
  } else {
    on_object.waist
  }

  <g
    class="placed"
    transform="translate(50 {y}) scale({width} {height}) translate(-50 -50)"
    stroke-width={2.4 / (width + height)}
  >
    <Shapes part={piece.part}/>
  </g>
}

fn scale(piece: Piece, on_object: Picture) -> (F64, F64) {
  match piece.role {
    :body => (1.0, 1.0)
    :lid => {
      // A bottle's cap grows a little once it's off, or it would be hard to pick up.
      fitted = on_object.neck / 60.0
      size = if piece.is_attached { fitted } else { fitted.clamp(0.4, 0.9) }
      (size, size)
    }
    :sleeve => (on_object.girth / 60.0, on_object.belt / 50.0)
  }
}

// The page draws this once, and every Drawing refers to it. Each picture is 100 by 100 and stands
// on y = 96. It takes its outline from the style sheet, and `currentColor` from the part's
// material.
pub view Library() {
  <svg class="library" width="0" height="0" aria-hidden="true">
    <defs><Containers/><Paper/><Household/><Leftovers/><Covers/></defs>
  </svg>
}
