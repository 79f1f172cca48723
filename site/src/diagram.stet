// The energy diagram, drawn as a landscape.
import ./bench
import ./figures { signed }
import ./handles { Column, Knob }
import ./kinetics { coldest, hottest }
import ./landscape { Handle, Product }
import ./molecules { Molecules }
import ./rates { Arrows }
import ./terrain

// From left to right, which is also the order of the Tab key.
const all_handles: List<Handle> = [
  :valley(:a), :hill(:a), :catalyst(:a), :valley(:reactant), :hill(:b), :catalyst(:b), :valley(:b),
]

const marked_energies: List<Int> = [100, 75, 50, 25, 0, -25, -50]

pub view Diagram() {
  live warmth = F64(bench.setup.celsius - coldest) / F64(hottest - coldest)

  <div id="diagram" role="group" aria-label="Energy diagram">
    <div class="heat" style.opacity={@warmth * @warmth}></div>
    <div class="frost" style.opacity={(1.0 - @warmth).powi(4)}></div>
    <Scenery/>
    for product in Product.all { <Arrows product={product}/> }
    <Molecules/>
    for energy in marked_energies {
      <span class="mark" aria-hidden="true" style.top="{terrain.y_of(energy)}%">
        {signed(energy)}
      </span>
    }
    <span class="axis-name">"Free energy, kJ/mol"</span>
    for i, handle in all_handles key i {
      if handle is not :catalyst(_) { <Column handle={handle}/> }
    }
    for i, handle in all_handles key i { <Knob handle={handle}/> }
  </div>
}

view Scenery() {
  live landscape = bench.setup.landscape

  <svg viewBox="0 0 100 100" preserveAspectRatio="none" aria-hidden="true">
    <defs>
      <linearGradient id="soil" gradientUnits="userSpaceOnUse" x1="0" y1="12" x2="0" y2="100">
        <stop offset="0" class="summit"/>
        <stop offset="0.55" class="meadow"/>
        <stop offset="1" class="bedrock"/>
      </linearGradient>
    </defs>
    if @landscape.has_catalyst() {
      <path class="cut-away" d={terrain.ground(@landscape.without_catalysts())}/>
      <path class="uncatalyzed" d={terrain.skyline(@landscape.without_catalysts())}/>
    }
    <path class="ground" fill="url(#soil)" stroke="url(#soil)" d={terrain.ground(@landscape)}/>
    for energy in marked_energies { <path class="contour" d="M0,{terrain.y_of(energy)} H100"/> }
    <path class="skyline" d={terrain.skyline(@landscape)}/>
  </svg>
}
