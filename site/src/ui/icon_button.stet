// A button that shows only an icon, and has its label as a tooltip.
pub view IconButton(label: Str, children: view(), ...button) {
  <button class="icon ghost" aria-label={label} data-tip={label} ...>children()</button>
}
