// The block, seen from above.
import ../state/editor
import ../state/results
import ./floor { FinishedFloor, Missed, Rings }
import ./frame
import ./handles { Handles }
import ./names { Names }
import ./paths { region_path }

pub view Drawing(zoom: F64) {
  live block = editor.current.pocket.block
  (low, size) = (frame.picture.low, frame.picture.size)

  <svg
    id="drawing"
    viewBox="{low.x} {-low.y - size.y} {size.x} {size.y}"
    style.--scale={frame.picture.scale}
    role="group"
    aria-label="The pocket, seen from above"
  >
    <Paints/>
    <rect class="block" y={-@block.y} width={@block.x} height={@block.y}/>
    <rect class="grid" y={-@block.y} width={@block.x} height={@block.y}/>
    <FinishedFloor/>
    <path class="walls" d={region_path(results.planned.estimate.floor)}/>
    <Missed/>
    <Names/>
    <Rings/>
    <g class="handles"><Handles zoom={zoom}/></g>
  </svg>
}

view Paints() {
  live block = editor.current.pocket.block

  <defs>
    // This spans the block whatever it's painted on, so that skipped metal matches the rest.
    <linearGradient
      id="steel"
      x1="0"
      y1="-1"
      x2="1"
      y2="0"
      gradientUnits="userSpaceOnUse"
      gradientTransform="scale({@block.x} {@block.y})"
    >
      <stop offset="0" stop-color="#dfe4e9"/>
      <stop offset="0.45" stop-color="#c3cbd3"/>
      <stop offset="0.6" stop-color="#d6dce2"/>
      <stop offset="1" stop-color="#b4bdc7"/>
    </linearGradient>
    <pattern id="grid" width="10" height="10" patternUnits="userSpaceOnUse">
      <path
        d="M0 10V0H10"
        fill="none"
        stroke="#0f1f2e"
        stroke-opacity="0.14"
        stroke-width={0.2 * frame.picture.scale}
      />
    </pattern>
    <pattern
      id="hatch"
      width="1.2"
      height="1.2"
      patternUnits="userSpaceOnUse"
      patternTransform="rotate(45) scale({frame.picture.scale})"
    >
      <rect width="1.2" height="1.2" fill="#f0303c"/>
      <rect width="0.4" height="1.2" fill="#a3121c"/>
    </pattern>
  </defs>
}
