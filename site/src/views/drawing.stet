// The block, seen from above.
import ../part/pocket { usual_block }
import ../state/results
import ./floor { FinishedFloor, Missed, Rings }
import ./handles { Handles, margin }
import ./names { Names }
import ./paths { region_path }

pub view Drawing() {
  <svg
    id="drawing"
    viewBox="{-margin} {-usual_block.y - margin} {usual_block.x + 2.0 * margin} {usual_block.y + 2.0 * margin}"
    role="group"
    aria-label="The pocket, seen from above"
  >
    <Paints/>
    <rect class="block" y={-usual_block.y} width={usual_block.x} height={usual_block.y}/>
    <rect class="grid" y={-usual_block.y} width={usual_block.x} height={usual_block.y}/>
    <FinishedFloor/>
    <path class="walls" d={region_path(results.planned.estimate.floor)}/>
    <Missed/>
    <Names/>
    <Rings/>
    <Handles/>
  </svg>
}

view Paints() {
  <defs>
    <linearGradient id="steel" x1="0" y1="0" x2="1" y2="1">
      <stop offset="0" stop-color="#dfe4e9"/>
      <stop offset="0.45" stop-color="#c3cbd3"/>
      <stop offset="0.6" stop-color="#d6dce2"/>
      <stop offset="1" stop-color="#b4bdc7"/>
    </linearGradient>
    <pattern id="grid" width="10" height="10" patternUnits="userSpaceOnUse">
      <path d="M0 10V0H10" fill="none" stroke="#0f1f2e" stroke-opacity="0.14" stroke-width="0.2"/>
    </pattern>
    <pattern
      id="hatch"
      width="1.2"
      height="1.2"
      patternUnits="userSpaceOnUse"
      patternTransform="rotate(45)"
    >
      <rect width="1.2" height="1.2" fill="#f0303c"/>
      <rect width="0.4" height="1.2" fill="#a3121c"/>
    </pattern>
  </defs>
}
