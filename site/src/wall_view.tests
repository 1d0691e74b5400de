import test_tabs { BrowserTab, css }
import ./helpers/drawing {
  braced_cells, drawn_slats, linked_by, lit_strips, polygon_corners, shape_name, spot_of,
}
import ./helpers/gestures { tag }
import ./helpers/visits { open_level, open_muted }

with test_tabs

// These are in the order that they're drawn.
fn diamond_names(tab: BrowserTab) -> List<Text> {
  slats = drawn_slats(tab)
  List.filled_by(tab.count(css(".cell")), at => {
    shape_name(slats, polygon_corners(tab, css(".cell:nth-child({at + 1})")))
  })
}

fn lit_diamonds(tab: BrowserTab, names: [Text]) -> List<Text> {
  var lit = List<Text>()
  for at, name in names {
    if tab.count(css(".cell.lit:nth-child({at + 1})")) == 1 { lit.push(name) }
  }

  lit
}

test "a strip lights its diamonds, whether it rises or falls, and so does a brace in hand" {
  tab = open_muted()
  names = diamond_names(tab)
  expect names == ["BE", "CF", "DG", "AE", "BF", "CG", "DH"] and lit_diamonds(tab, names) == []
  tab.focus(tag(2))
  expect lit_diamonds(tab, names) == ["CF", "CG"]
  tab.focus(tag(5))
  expect lit_diamonds(tab, names) == ["CF", "BF"]
  tab.press_in("Brace at D and H", "enter")
  expect lit_strips(tab) == [3, 6, 7] and lit_diamonds(tab, names) == ["DG", "CG", "DH"]
  tab.press("escape")
  expect lit_strips(tab) == [] and lit_diamonds(tab, names) == []
}

test "on every level, a tag is on its own strip, and lights all that's linked to it and no more" {
  set_time_limit(120s)
  tab = open_muted()
  for level in 1..=12 {
    open_level(tab, level)
    (slats, names, braces) = (drawn_slats(tab), diamond_names(tab), braced_cells(tab))
    for strip in 0..tab.count(css(".slats")) {
      spot = spot_of(tab, tag(strip))
      expect slats.any(slat => {
        slat.strip == strip
          and (spot.distance_to(slat.from) + spot.distance_to(slat.to)).is_near(100, 1e-6)
      })

      tab.focus(tag(strip))
      linked = linked_by(braces, strip)
      expect lit_strips(tab) == linked
      expect lit_diamonds(tab, names)
        == names.filter(name => name.bytes.any(letter => linked.has(Int(letter - 'A'))))
    }
  }
}
