// Says that the bins may not be the ones that the cooperative has published, for as long as that's
// so.
import locale
import zone
import ../cooperative
import ../published

pub view ListNotes() {
  if cooperative.is_loading { return }
  if cooperative.is_sample {
    <p class="list-note">"This is a sample list. Your cooperative’s bins may differ."</p>
  }
  if not cooperative.differences.is_empty() {
    <p class="list-note">"This list differs from the published one."</p>
  }
  if published.failure is not none and not cooperative.has_own {
    <p class="list-note">
      "The published list couldn’t be loaded."
      if published.loaded_at is some(at) { " This copy is from {day_of(at)}." }
    </p>
  }
}

// The day on the device's calendar, as in "1 March 2027".
fn day_of(at: Moment) -> Text {
  zone.format("%-d %B %Y", at + (locale.utc_offset(at) else 0s))
}
