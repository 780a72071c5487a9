import site
import ./views/drawing { Library }
import ./views/keys
import ./views/sorting { Sorting }

// The page works in any folder of the cooperative's site.
const config = site.Config { base: "./" }

view Page() {
  <div class="page" on.keydown={keys.press(event)}>
    <Library/>
    <header class="masthead"><h1>"Which bin is it?"</h1></header>
    <main><Sorting/></main>
  </div>
}
