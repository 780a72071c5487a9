// Tells a resident which of the things that they've sorted now belong in another bin.
import ../resident
import ./evidence { BinChip, Tile }

pub view MovedParts() {
  <section class="moved">
    <h2>"Changed since you sorted it"</h2>
    <p class="muted">"The list has changed. This is where each belongs today."</p>
    <ul class="tiles">
      for part in resident.moved { <Tile part={part}><BinChip bin={part.bin}/></Tile> }
    </ul>
  </section>
}
