import site
import ./views/drawing { Drawing, Library }
import ./list_file

// The page works in any folder of the cooperative's site.
const config = site.Config { base: "./" }

view Page() {
  <main class="flow">
    <Library/>
    <h1>"Which bin is it?"</h1>
    <ul class="row">
      for part in list_file.sample.parts {
        <li class="stack"><Drawing part={part} width="110"/>{part.name}</li>
      }
    </ul>
  </main>
}
