// Says that the bins are only the sample's, for as long as they are.
import ../cooperative

pub view SampleNote() {
  if cooperative.is_sample and not cooperative.is_loading {
    <p class="sample-note">"This is a sample list. Your cooperative’s bins may differ."</p>
  }
}
