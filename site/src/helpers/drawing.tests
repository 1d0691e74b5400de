// Reads the wall back from the SVG. It names strips and diamonds, and works out their links, with
// none of the page's code, so that the two can't share a mistake.
import test_tabs { BrowserTab, css }

// In the first level, braces link strips 0, 1 and 4, and strips 3, 6 and 7.
pub const first_angles: List<Int> = [-30, -30, -30, -90, 90, 30, 30, 30]
pub const first_braces: List<Text> = ["BE", "DG", "AE", "DH"]

pub fn number_at(tab: BrowserTab, target: Str, name: Str) -> F64 {
  tab.attribute(target, name)?.to_float() else panic("{target} has no number for {name}.")
}

// Reads the numbers out of an attribute such as `points` or `transform`.
fn numbers_at(tab: BrowserTab, target: Str, name: Str) -> List<F64> {
  text = tab.attribute(target, name) else panic("{target} has no {name}.")
  spaced = text.replace("(", " ").replace(")", " ").replace(",", " ")
  spaced.words().list().filter_map(word => word.to_float())
}

pub data Spot { x: F64, y: F64 }

pub fn Spot.distance_to(self, other: Spot) -> F64 { (@x - other.x).hypot(@y - other.y) }

// A polygon's points are rounded to hundredths.
pub fn Spot.is_at(self, other: Spot) -> Bool { @distance_to(other) < 0.02 }

// Where a tag or a stud has been moved to.
pub fn spot_of(tab: BrowserTab, target: Str) -> Spot {
  [x, y] = numbers_at(tab, target, "transform") else panic("{target} isn't translated.")
  Spot { x, y }
}

pub fn polygon_corners(tab: BrowserTab, target: Str) -> List<Spot> {
  numbers = numbers_at(tab, target, "points")
  List.filled_by(numbers.size / 2, at => Spot { x: numbers[2 * at], y: numbers[2 * at + 1] })
}

// The corners of a rectangle, once the transform of `skewed` has been applied to it.
pub fn skewed_corners(tab: BrowserTab, skewed: Str, rectangle: Str) -> List<Spot> {
  [a, b, c, d, e, f] = numbers_at(tab, skewed, "transform") else panic("{skewed} has no matrix.")
  (width, height) = (number_at(tab, rectangle, "width"), number_at(tab, rectangle, "height"))
  [(0.0, 0.0), (width, 0.0), (width, height), (0.0, height)].map(((x, y)) => {
    Spot { x: a * x + c * y + e, y: b * x + d * y + f }
  })
}

pub data DrawnSlat { strip: Int, from: Spot, to: Spot }

pub fn drawn_slats(tab: BrowserTab) -> List<DrawnSlat> {
  var slats = List<DrawnSlat>()
  for strip in 0..tab.count(css(".slats")) {
    wood = ".slats[data-strip='{strip}'] .wood"
    for slat in 1..=tab.count(css(wood)) {
      line = css("{wood}:nth-child({3 * slat})")
      from = Spot { x: number_at(tab, line, "x1"), y: number_at(tab, line, "y1") }
      to = Spot { x: number_at(tab, line, "x2"), y: number_at(tab, line, "y2") }
      slats.push(DrawnSlat { strip, from, to })
    }
  }

  slats
}

// Names a shape by the slats that are drawn along its sides, and by nothing that the page says of
// it. That gives "BE" for the diamond where B crosses E, and "half CF" for a dent between C and F.
pub fn shape_name(slats: [DrawnSlat], corners: [Spot]) -> Text {
  sides = slats
    .filter(slat => corners.any(c => c.is_at(slat.from)) and corners.any(c => c.is_at(slat.to)))
    .map(slat => "{Char(u8('A' + slat.strip))}")

  match (corners.size, sides) {
    (4, [a, b, c, d]) if a == b and c == d => "{a}{c}"
    (3, [a, b]) => "half {a}{b}"
    else => "{corners.size} corners, with sides {sides.join("")}"
  }
}

// Measures each strip's slats as they're drawn, in degrees. On the way, it checks that every slat
// has its full length and is parallel to the others in its strip.
pub fn drawn_angles(tab: BrowserTab) -> List<Int> {
  slats = drawn_slats(tab)
  var angles = List<Int>()
  for strip in 0..tab.count(css(".slats")) {
    var degrees = Set<Int>()
    for slat in slats.filter(slat => slat.strip == strip) {
      (across, down) = (slat.to.x - slat.from.x, slat.to.y - slat.from.y)
      expect across.hypot(down).is_near(100, 1e-6)
      degrees.add(down.atan2(across).to_degrees().round().to_int_clamped())
    }

    expect degrees.size == 1
    for angle in degrees { angles.push(angle) }
  }

  angles
}

// The strips whose slats are lit. On the way, it checks that their tags are, and no others.
pub fn lit_strips(tab: BrowserTab) -> List<Int> {
  strips = List.filled_by(tab.count(css(".slats")), strip => strip)
  lit = strips.filter(strip => tab.count(css(".slats.lit[data-strip='{strip}']")) == 1)
  expect strips.filter(strip => tab.count(css("#strip-{strip}.lit")) == 1) == lit
  lit
}

// The diamond or the dent that the stripes are drawn over.
pub fn striped_shape(tab: BrowserTab) -> Text? {
  if tab.count(css(".jam")) == 0 { return none }
  shape_name(drawn_slats(tab), polygon_corners(tab, css(".jam")))
}

fn panel_corners(tab: BrowserTab) -> List<List<Spot>> {
  List.filled_by(tab.count(css(".brace")), brace => {
    panel = ".brace:nth-of-type({brace + 1})"
    skewed_corners(tab, css(panel), css("{panel} .panel"))
  })
}

// The diamonds that the red panels fill. A finished wall has only these, and no studs.
pub fn panel_cells(tab: BrowserTab) -> List<Text> {
  slats = drawn_slats(tab)
  panel_corners(tab).map(corners => shape_name(slats, corners))
}

// The same, and on the way it checks that each stud is in the middle of its own panel.
pub fn studded_cells(tab: BrowserTab) -> List<Text> {
  for brace, corners in panel_corners(tab) {
    middle = Spot { x: (corners[0].x + corners[2].x) / 2, y: (corners[0].y + corners[2].y) / 2 }
    expect spot_of(tab, css("#brace-{brace}")).is_at(middle)
  }

  panel_cells(tab)
}

// The braces, by their labels. On the way, it checks that their panels are drawn there.
pub fn braced_cells(tab: BrowserTab) -> List<Text> {
  names = List.filled_by(tab.count(css(".stud")), brace => {
    label = tab.attribute(css("#brace-{brace}"), "aria-label") else panic("A brace has no label.")
    label.replace("Brace at ", "").replace(" and ", "")
  })

  expect studded_cells(tab) == names
  names
}

// Works out from the braces' names which strips are linked, by spreading out from one of them.
pub fn linked_by(braces: [Text], strip: Int) -> List<Int> {
  pairs = braces.map(name => (Int(name[0] - 'A'), Int(name[1] - 'A')))
  var linked = Set.of([strip])
  for _ in pairs {
    for (one, other) in pairs {
      if linked.has(one) or linked.has(other) {
        linked.add(one)
        linked.add(other)
      }
    }
  }

  List.filled_by(12, other => other).filter(other => linked.has(other))
}
