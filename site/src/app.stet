import site
import widgets/dialog
import widgets/tabs
import widgets/toasts
import ./cooperative
import ./navigation { Screen }
import ./printer { BrowserPrinter, Printer }
import ./resident
import ./views/caretaker { Caretaker }
import ./views/drawing { Library }
import ./views/keys
import ./views/kitchen_card { KitchenCard }
import ./views/list_notes { ListNotes }
import ./views/rules { Rules }
import ./views/sorting { Sorting }

// The page works in any folder of the cooperative's site.
const config = site.Config { base: "./" }

with Printer = BrowserPrinter {}

// Neither the list nor a resident's answers are thrown away without asking, from any screen.
claim before cooperative.replace_with(_) { dialog.confirm returned true }
claim before resident.start_over() { dialog.confirm returned true }

// Nothing that a resident does on the other screens can change which bin is right.
claim never uses cooperative.put except [Caretaker]
claim never uses cooperative.apply except [Caretaker]
claim never uses cooperative.replace_with except [Caretaker]

view Page() {
  live is_sorting = navigation.screen == :sorting and not cooperative.is_loading

  <div class="page" on.keydown={if @is_sorting { keys.press(event) }}>
    <Library/>
    <header id="masthead" class="masthead screen-only">
      <h1>"Which bin is it?"</h1>
      <tabs.Tabs
        id="screens"
        aria-label="Screens"
        items={Screen.all}
        selected={navigation.screen}
        on.select={navigation.show(value)}
      >
        view label(screen) { {screen.label} }
      </tabs.Tabs>
    </header>
    if cooperative.is_unreadable {
      <p class="alert danger" role="alert">
        "The cooperative’s saved list couldn’t be read, so the bins here may not be the right ones."
      </p>
    }
    <ListNotes/>
    <main>
      <tabs.Panel id="screens">
        if cooperative.is_loading {
          <p class="empty" role="status">"Loading the list…"</p>
        } else {
          match navigation.screen {
            :sorting => <Sorting/>
            :rules => <Rules/>
            :card => <KitchenCard/>
            :caretaker => <Caretaker/>
          }
        }
      </tabs.Panel>
    </main>
    <dialog.ConfirmDialog/>
    <toasts.ToastList class="screen-only"/>
  </div>
}
