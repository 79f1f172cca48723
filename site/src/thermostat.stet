// The temperature control.
import icons { Icon }
import ./bench
import ./drags { on_thermostat }
import ./figures { signed }
import ./kinetics { coldest, hottest, kelvin }
import ./slider { Slider }

pub view Thermostat() {
  live stage = bench.thermostat_stage
  live conditions = bench.procedure.conditions(@stage)
  live celsius: Int = @conditions.celsius

  <div class="thermostat">
    <label for="temperature"><Icon name={icons.thermometer}/>"Temperature"</label>
    if bench.procedure.has_several() { <span class="badge">"Stage {@stage + 1}"</span> }
    <Slider
      id="temperature"
      class="temperature"
      disabled={not bench.allows(:temperature(@stage))}
      min={coldest}
      max={hottest}
      position={@celsius}
      aria-valuetext="{signed(@celsius)} °C{bench.procedure.in_stage(@stage)}"
      on.grab={bench.grab(on_thermostat(value))}
      on.let_go={bench.end_drag(:lift(on_thermostat(value)))}
      on.lose={bench.end_drag(:interruption(on_thermostat(value)))}
      on.slide={bench.set_temperature(value.clamp(coldest, hottest))}
    />
    <span class="reading">
      <b>"{signed(@celsius)} °C"</b>
      <small>"{kelvin(@conditions.celsius).to_fixed(0)} K"</small>
    </span>
  </div>
}
