// The temperature control.
import icons { Icon }
import ./bench
import ./figures { signed }
import ./kinetics { coldest, hottest, kelvin }

pub view Thermostat() {
  live stage = bench.thermostat_stage
  live conditions = bench.procedure.conditions(@stage)
  live celsius: Int = @conditions.celsius

  <div class="thermostat">
    <label for="temperature"><Icon name={icons.thermometer}/>"Temperature"</label>
    if bench.procedure.has_several() { <span class="badge">"Stage {@stage + 1}"</span> }
    <input
      id="temperature"
      type="range"
      disabled={not bench.allows(:temperature(@stage))}
      min={coldest}
      max={hottest}
      value={@celsius}
      aria-valuetext="{signed(@celsius)} °C{bench.procedure.in_stage(@stage)}"
      on.pointerdown={if event.button == 0 { bench.grab_thermostat() }}
      on.pointerup={bench.let_go_of_thermostat()}
      on.lostpointercapture={bench.let_go_of_thermostat()}
      on.pointercancel={bench.lose_thermostat()}
      on.input={bench.set_temperature(value.clamp(coldest, hottest))}
    />
    <span class="reading">
      <b>"{signed(@celsius)} °C"</b>
      <small>"{kelvin(@conditions.celsius).to_fixed(0)} K"</small>
    </span>
  </div>
}
