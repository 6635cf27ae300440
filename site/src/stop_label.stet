import ./label { Label }

// A stop's label, where there may not be room for it all. The name is cut short, and not the
// number.
pub view StopLabel(label: Label) {
  if label.number is none {
    {label.name}
  } else {
    <span class="numbered">
      <span class="typed">{label.name}</span>
      <span class="suffix">{label.suffix()}</span>
    </span>
  }
}
