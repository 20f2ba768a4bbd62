// A field for millimeters, which refuses a length that's outside its span.
import widgets/toasts
import ../geometry/units { Span }

pub view LengthField(label: Str, mm: F64, span: Span, on.set: F64) {
  <input
    inputmode="decimal"
    aria-label={label}
    value={mm}
    on.change={if span.has(value) { on.set(value) } else { toasts.show("Enter {span.words()}.") }}
  />
}
