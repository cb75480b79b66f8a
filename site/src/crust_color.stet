// A function can't return a style, so a view is the one place where a shade is spelled out.
import ./dough { Dough }
import ./slice { shade_of }

// In this group, `currentColor` is the color of the dough's crust.
pub view CrustColor(dough: Dough, children: view(), ...g) {
  live shade = shade_of(dough)

  <g style.color="hsl({@shade.hue} {@shade.saturation}% {@shade.lightness}%)" ...>children()</g>
}
