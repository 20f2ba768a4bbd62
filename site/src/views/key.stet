// What the drawing's marks mean.

pub view Key() {
  <ul class="key" aria-label="Key to the drawing">
    <li><span class="swatch swatch-metal"></span>"Red metal: no cutter reaches it"</li>
    <li><span class="swatch swatch-bare"></span>"Bare metal: stays, within the allowance"</li>
    <li><span class="swatch swatch-ring out-of-reach"></span>"Red ring: where metal is left"</li>
    <li><span class="swatch swatch-ring forced"></span>"Amber ring: forces a slower cutter"</li>
    <li><span class="swatch swatch-lines"></span>"Thin lines: where a cutter's center goes"</li>
  </ul>
}
