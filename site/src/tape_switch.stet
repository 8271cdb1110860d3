// The Thin tape switch, which the browser remembers.
import storage
import ./tape { Stock }

live wants_thin = storage.slot("side-a-thin-tape", false, shows_notice: false)

// The tape that the next game starts with. A trip has its own.
pub live stock: Stock = if @wants_thin.value { :thin } else { :standard }

pub view TapeSwitch() {
  <label class="tape-switch">
    <input
      type="checkbox"
      role="switch"
      checked={@stock == :thin}
      on.change={@wants_thin.set(checked)}
    />
    "Thin tape"
  </label>
}
