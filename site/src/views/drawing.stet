// Draws a part.
import ./art/containers { Containers }
import ./art/covers { Covers }
import ./art/household { Household }
import ./art/leftovers { Leftovers }
import ./art/paper { Paper }
import ../waste { Material, Part }

// The colour of a drawing that could be of any material, such as a cap or a tray.
table tint(material: Material) -> Literal {
  :plastic   => "#7fcfd0"
  :paper     => "#d3b27c"
  :glass     => "#d9efec"
  :metal     => "#c5ced6"
  :organic   => "#8aa84f"
  :ceramic   => "#f1ece1"
  :wood      => "#d9a566"
  :fabric    => "#e9a58f"
  :composite => "#b79be0"
}

// The part's shapes with its dirt on them, for inside an `<svg class="drawing">`.
pub view Shapes(part: Part) {
  <use href="#art-{part.picture.name}" style.color={tint(part.material)}/>
  if part.dirt != :clean {
    <use href="#art-{part.dirt.name}" x="46" y={part.picture.waist}/>
  }
}

pub view Drawing(part: Part, ...svg) {
  <svg class="drawing" viewBox="0 0 100 100" aria-hidden="true" ...><Shapes part={part}/></svg>
}

// The page draws this once, and every Drawing refers to it. Each picture is 100 by 100 and stands
// on y = 96. It takes its outline from the style sheet, and `currentColor` from the part's
// material.
pub view Library() {
  <svg class="library" width="0" height="0" aria-hidden="true">
    <defs><Containers/><Paper/><Household/><Leftovers/><Covers/></defs>
  </svg>
}
