// The row of bins under the counter.
import icons { Icon }
import ../waste { Bin }
import ./carrying
import ./drawing { Drawing }
import ./hand
import ./keys

pub view Bins(is_open: Bool) {
  <div class="bins" role="group" aria-label="Bins">
    for bin in Bin.all { <BinButton bin={bin} is_open={is_open}/> }
  </div>
}

view BinButton(bin: Bin, is_open: Bool) {
  // The second half of a double click would throw the next piece unseen.
  <button
    id="bin-{bin.name}"
    class="bin plain"
    class.targeted={carrying.target == bin}
    data-bin={bin}
    aria-keyshortcuts={keys.for_bin(bin)}
    aria-label={bin.label}
    disabled={not is_open}
    on.click={if event.click_count < 2 { hand.throw_in(bin) }}
  >
    <span class="picture">
      if hand.outcome is some(:landed(part, chosen)) and chosen == bin {
        <span class="falling" key={hand.turn}><Drawing part={part}/></span>
      }
      <svg class="drawing" viewBox="0 0 100 104" aria-hidden="true">
        match bin {
          :yellow | :blue | :brown | :black => <WheelieBin/>
          :glass => <GlassBank/>
          :take_back => <Crate/>
        }
      </svg>
      <span class="emblem"><Emblem bin={bin}/></span>
    </span>
    <strong><kbd>{keys.for_bin(bin)}</kbd>{bin.label}</strong>
    <small lang="de">{bin.german}</small>
  </button>
}

view Emblem(bin: Bin) {
  <Icon
    name={match bin {
      :yellow => icons.recycle
      :blue => icons.newspaper
      :brown => icons.sprout
      :black => icons.trash_2
      :glass => icons.bottle_wine
      :take_back => icons.store
    }}
  />
}

view WheelieBin() {
  <rect x="18" y="84" width="10" height="19" rx="4" fill="#4b4f55"/>
  <rect x="72" y="84" width="10" height="19" rx="4" fill="#4b4f55"/>
  <path class="paint" d="M19 26h62l-7 70q-.5 4-5 4H31q-4.5 0-5-4z"/>
  <path class="paint" d="M16 22h68v8H16z"/>
  <path class="shine" d="M27 38l5 50"/>
  <path class="paint lid" d="M13 22v-3q0-3 4-4l14-4h38l14 4q4 1 4 4v3z"/>
}

view GlassBank() {
  <path d="M45 14c0-12 10-12 10 0"/>
  <path class="paint" d="M12 98V58C12-2 88-2 88 58v40z"/>
  <path d="M9 96h82v7H9z" fill="#4b4f55"/>
  <path class="shine" d="M20 84V58q0-12 4-20"/>
  <circle class="hole" cx="50" cy="32" r="9" fill="#22302a"/>
}

view Crate() {
  <path class="paint" d="M9 42h82l-4 57q-.3 4-4 4H17q-3.7 0-4-4z"/>
  <rect class="paint" x="6" y="36" width="88" height="9" rx="3"/>
  <path class="shine" d="M21 55l2 37M79 55l-2 37"/>
}
