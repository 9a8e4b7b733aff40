// The screen where an office's own figures are entered.
import ./rates { Rates }
import ./uses { Uses }

pub view EnergyScreen() {
  <div class="energy"><Uses/><Rates/></div>
}
