import ../rules/colors

// Draws a dot if the name has a color in it, and otherwise nothing.
pub view Swatch(name: Str) {
  if colors.color_in(name) is some(color) { <span style.background-color={color.css}></span> }
}
