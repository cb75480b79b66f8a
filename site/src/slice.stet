// The geometry of a cut loaf. The origin is the middle of its base, and up is negative.
import random
import ./dough { Dough, cooked_through, crust_minutes, degree, full }

const turn = 6.283185307179586
const corners = 96
pub const max_width = 370.0
pub const max_height = 185.0

pub data Point { x: F64, y: F64 }
pub data Hole { center: Point, radius: F64, flatness: F64, tilt: F64 }

// `dip` is the fraction of its height by which the top has fallen in.
pub data Profile { width: F64, height: F64, dip: F64, crust: F64 }

pub fn fraction(quality: Int) -> F64 { F64(quality) / F64(full) }

// This is 0 for a dough as wet as hers, and goes up by 1 for each tenth of the flour's weight.
fn wetness(loaf: Dough) -> F64 {
  (F64(loaf.bowl.per_kilo(:water) - 720) / 100.0).clamp(-2.0, 3.0)
}

pub fn profile_of(loaf: Dough) -> Profile {
  unsteamed = F64(loaf.unsteamed_minutes) / F64(crust_minutes)
  volume = F64(loaf.bowl.total()) * (1.0 + fraction(loaf.air) * (1.6 - 0.5 * unsteamed))
  area = 310.0 * volume.pow(2.0 / 3.0)
  firmness = min(fraction(loaf.strength) / 0.6, 1.0) * (1.0 - 0.6 * max(wetness(loaf) - 0.3, 0.0))
  uprightness = 0.29 + 0.36 * fraction(loaf.roundness) * max(firmness, 0.0)
  width = min((area / uprightness).sqrt(), min(max_width, max_height / uprightness))
  Profile {
    width,
    height: width * uprightness,
    dip: min(fraction(loaf.torn) * 1.8, 0.3),
    crust: 2.5 + 12.0 * fraction(loaf.dried) + 4.5 * unsteamed,
  }
}

// The outline is a dome above its widest point, and nearly square below.
pub fn Profile.edge(self, angle: F64) -> Point {
  (across, up) = (angle.cos(), angle.sin())
  waist = @height * 0.26
  squareness = if up >= 0.0 { 0.92 } else { 0.68 }
  x = across.abs().pow(squareness) * (if across < 0.0 { -1.0 } else { 1.0 })
  reach = up.abs().pow(squareness)
  hollow = @dip * @height * (-6.0 * x * x).exp()
  lift = if up >= 0.0 { (@height - waist) * reach - hollow } else { -waist * reach }
  lumps = 1.0 + 0.014 * (3.0 * angle + 1.0).sin() + 0.003 * (8.0 * angle).sin()
  Point { x: x * @width / 2.0 * lumps, y: -waist - lift * lumps }
}

pub fn Profile.outline(self) -> List<Point> {
  List.filled_by(corners, corner => @edge(turn * F64(corner) / F64(corners)))
}

pub fn Profile.path(self) -> Text {
  "M" + @outline().map(point => "{point.x.to_fixed(1)} {point.y.to_fixed(1)}").join("L") + "Z"
}

fn distance(a: Point, b: Point) -> F64 { (a.x - b.x).hypot(a.y - b.y) }

fn largest_hole(loaf: Dough) -> F64 {
  air = fraction(loaf.air)
  stretch = min(fraction(loaf.strength) / 0.6, 1.0).pow(2.5) * (1.0 + 0.35 * wetness(loaf))
  blown = min(45.0 * max(air - 0.95, 0.0) + 25.0 * fraction(loaf.torn), 14.0)
  1.2 + min(air * 4.0, 1.5) + 12.0 * min(air, 1.0).pow(2.0) * stretch + blown
}

// The holes are placed largest first. The seed is fixed, so a loaf always looks the same.
pub fn holes_in(loaf: Dough, seed: Int) -> List<Hole> {
  if loaf.air == 0 { return [] }

  profile = profile_of(loaf)
  (outline, largest) = (profile.outline(), largest_hole(loaf))
  heart = -profile.height * 0.4
  var chance = random.new(seed), holes = List<Hole>()
  for attempt in 0..650 {
    radius = 0.7 + largest * (0.7 + 0.3 * chance.float()) / (1.0 + F64(attempt) / 42.0)

    // Most of the face is above its widest point, so most of the holes go there.
    angle = turn / 2.0 * chance.float() * (if chance.chance(0.66) { 1.0 } else { -1.0 })
    (edge, reach) = (profile.edge(angle), chance.float().sqrt())
    center = Point { x: edge.x * reach, y: heart + (edge.y - heart) * reach }
    if outline.any(point => distance(point, center) < radius + profile.crust + 3.0) { continue }
    if holes.any(other => distance(other.center, center) < radius + other.radius + 0.5) { continue }

    flatness = 0.55 + 0.35 * chance.float() - profile.dip
    lean = if profile.dip > 0.1 { 0.0 } else { 90.0 + 110.0 * center.x / profile.width }
    holes.push(Hole { center, radius, flatness, tilt: lean + 50.0 * (chance.float() - 0.5) })
  }

  holes
}

// How much of the cut face is still raw dough, from 0 to 1.
pub fn rawness(loaf: Dough) -> F64 {
  degrees_short = F64(cooked_through - loaf.peak_warmth) / F64(degree)
  if degrees_short <= 0.0 { 0.0 } else { min(0.35 + degrees_short / 50.0, 1.0) }
}

pub data Shade { hue: Int, saturation: Int, lightness: Int }

// The crust's color at each fifth of the way from raw to black.
const shades = [(42, 58, 84), (41, 64, 73), (38, 66, 62), (22, 62, 35), (15, 45, 15), (15, 20, 8)]

pub fn shade_of(dough: Dough) -> Shade {
  span = full / 5
  (low, high) = (shades[dough.color / span], shades[dough.color.ceil_div(span)])
  past = dough.color % span
  Shade {
    hue: low.0 + (high.0 - low.0) * past / span,
    saturation: low.1 + (high.1 - low.1) * past / span,
    lightness: low.2 + (high.2 - low.2) * past / span,
  }
}
