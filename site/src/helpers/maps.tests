// Reading back the small map or the large one.
import test_tabs { BrowserTab, css }
import ../ground { Ground, is_in_leaves }
import ../space { Point }

fn numbers_in(tab: BrowserTab, selector: Str, name: Str) -> List<F64> {
  text = tab.attribute(css(selector), name) else panic("{selector} has no {name}")
  text.split(' ').list().map(word => word.to_float() else panic("{word} isn't a number"))
}

// A circle on the map. Each is drawn over those before it.
data Disc { center: Point, radius: F64, is_brown: Bool }

fn discs_on_map(tab: BrowserTab, map: Str) -> List<Disc> {
  List.filled_by(tab.count(css("{map} .patch")), i => {
    shape = "{map} .patch:nth-child({i + 1})"
    [x, y, radius] =
      ["cx", "cy", "r"].map(name => numbers_in(tab, shape, name)[0]) else panic("not three")
    Disc { center: Point { x, y }, radius, is_brown: tab.count(css("{shape}.on-leaves")) == 1 }
  })
}

// It has leaves just where spores would be lost.
pub fn expect_map_of(tab: BrowserTab, ground: Ground, map: Str = ".map") {
  discs = discs_on_map(tab, map)
  is_brown_beneath = tab.count(css("{map}.on-leaves")) == 1

  // The map's frame isn't the shape of its view box, so it shows some ground outside that too.
  [left, top, width, height] = numbers_in(tab, "{map} svg", "viewBox") else panic("not a box")
  frame = tab.bounding_box(css("{map} svg"))
  scale = min(frame.width / width, frame.height / height)
  middle = Point { x: left + width / 2.0, y: -top - height / 2.0 }
  for column in -30..=30 {
    for row in -30..=30 {
      pixel = Point { x: frame.width * F64(column) / 60.0, y: frame.height * F64(row) / 60.0 }
      spot = middle.plus(pixel.times(1.0 / scale))
      var is_brown = is_brown_beneath
      for disc in discs {
        if disc.center.distance_to(spot) < disc.radius { is_brown = disc.is_brown }
      }

      expect is_brown == is_in_leaves(ground, spot)
    }
  }
}
