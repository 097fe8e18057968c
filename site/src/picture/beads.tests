// These read the beads back from the page, since the layout's claims only count them.
import test_tabs { BrowserTab, css, wait }
import ../helpers { center, lift_everything, necklace, open_list, open_street }
import ../layout/point { Point }

with test_tabs

// `tip` leads from a bead's middle toward its point.
data Drawn { middle: Point, tip: Point, radius: F64 }

fn numbers(tab: BrowserTab, selector: Str, attribute: Str) -> List<F64> {
  text = tab.attribute(css(selector), attribute) else panic("{selector} has no {attribute}")
  text.replace("(", " ").replace(")", " ").words().list().filter_map(word => word.to_float())
}

fn beads_on(tab: BrowserTab, strand: Str) -> List<Drawn> {
  List.filled_by(tab.count(css("{strand} .bead")), i => {
    [x, y, degrees, radius] = numbers(tab, "{strand} .bead:nth-child({i + 1})", "transform")
      else panic("a bead isn't moved, turned and scaled")
    Drawn { middle: Point { x, y }, tip: Point.upward(degrees.to_radians()).turned_right(), radius }
  })
}

// The same, as a real browser draws them. A drop's box sticks out on the side of its point.
fn beads_on_screen(tab: BrowserTab, strand: Str) -> List<Drawn> {
  picture = tab.bounding_box(css("#picture"))
  boxes = tab.bounding_boxes(css("{strand} .bead"))
  var beads = beads_on(tab, strand)
  expect boxes.size == beads.size
  for i, edit bead in beads {
    seen = (center(boxes[i]) - Point { x: picture.x, y: picture.y }) * (1200.0 / picture.width)
    bead.tip = seen - bead.middle
    expect 0.0 < bead.tip.length() < bead.radius / 2.0
  }

  beads
}

fn cosine(one: Point, other: Point) -> F64 {
  (one.x * other.x + one.y * other.y) / (one.length() * other.length())
}

// Each bead lies on the cord, and points along it.
fn expect_threaded(tab: BrowserTab, strand: Str, beads: [Drawn]) {
  cord = numbers(tab, "{strand} .cord", "d").chunks(2).map(xy => Point { x: xy[0], y: xy[1] })
  stretches = List.filled_by(cord.size - 1, i => (cord[i], cord[i + 1]))
  for bead in beads {
    expect stretches.any(((from, to)) => {
      detour = (bead.middle - from).length() + (to - bead.middle).length() - (to - from).length()
      detour < 0.3 and cosine(bead.tip, to - from) > 0.95
    })
  }
}

fn expect_apart(beads: [Drawn]) {
  for i, bead in beads {
    expect beads[..i].all(other => (other.middle - bead.middle).length() > bead.radius)
  }
}

const triangle = "Ada, Ben, 3\nBen, Cleo\nCleo, Ada"

test "on the screen, each favor is a bead of its own that points at whoever was helped" {
  tab = open_list(triangle)
  for (favor, count, is_rightward) in [("0-1", 3, true), ("1-2", 1, true), ("2-0", 1, false)] {
    strand = ".strings [data-favor='{favor}']"
    beads = beads_on_screen(tab, strand)
    expect beads.size == count and beads.all(bead => (bead.tip.x > 0.0) == is_rightward)
    expect_threaded(tab, strand, beads)
    expect_apart(beads)
  }
}

test "on the screen, a necklace's beads point clockwise, and those left behind hang apart" {
  tab = open_list(triangle)
  tab.click("Spin")
  lift_everything(tab)
  hoop = numbers(tab, "{necklace(1)} .spinning", "transform")
  for favor in ["0-1", "1-2", "2-0"] {
    strand = "{necklace(1)} [data-favor='{favor}']"
    [bead] = beads_on_screen(tab, strand) else panic("the strand hasn't just one bead")
    clockwise = (bead.middle - Point { x: hoop[1], y: hoop[2] }).turned_right()
    expect cosine(bead.tip, clockwise) > 0.95
    expect_threaded(tab, strand, [bead])
  }

  left = beads_on_screen(tab, ".strings .strand")
  expect left.size == 2 and left.all(bead => bead.tip.x > 0.0)
  expect_threaded(tab, ".strings .strand", left)
  expect_apart(left)
}

test "all of a street's beads are threaded, straight or curled, and while a necklace rises" {
  set_time_limit(2m)
  tab = open_street()
  if each(false, true) { tab.click("Curl the street") }
  tab.click("Lift the necklaces")
  wait(each(0s, 3s, 11s))

  var total = 0
  for part in [Text(".strings")] + List.filled_by(5, i => necklace(i + 1)) {
    for place in 1..=20 {
      strand = "{part} .strand:nth-child({place})"
      if tab.count(css(strand)) == 0 { continue }
      beads = beads_on(tab, strand)
      expect_threaded(tab, strand, beads)
      total += beads.size

      // A rising cord may fold as it turns over, which brings its beads together for a moment.
      if part == ".strings" or tab.count(css("{part}.lifted")) == 1 { expect_apart(beads) }
    }
  }

  expect total == 62
}

const long_strings = """
  Ada, Ben
  Cleo, Dev
  Elif, Femi
  Greta, Hugo
  Ines, Jo
  Kofi, Lena
  Ada, Lena, 6
  Ben, Lena, 6
  Ada, Kofi, 6
  Ben, Kofi, 6
  """

test "long strings hang apart, so that no bead has its middle inside another" {
  set_time_limit(2m)
  tab = open_list(long_strings)
  if each(false, true) { tab.resize(360, 740) }
  wait(1s)

  var all = List<Drawn>()
  for place in 1..=10 {
    strand = ".strings .strand:nth-child({place})"
    beads = beads_on(tab, strand)
    expect_threaded(tab, strand, beads)
    expect beads.all(bead => bead.tip.x > 0.0)
    all += beads
  }

  // A drop's point is the farthest that it reaches.
  expect all.size == 30
  for i, bead in all {
    expect all[..i].all(other => (other.middle - bead.middle).length() > 1.55 * bead.radius)
  }
}

test "a string keeps its height while a necklace rises from it, and the trail lies along it" {
  tab = open_list("{long_strings}\nKofi, Ben")
  cord = css(".strings [data-favor='1-10'] .cord")
  before = tab.attribute(cord, "d")
  tab.click("Lift the necklaces")
  wait(1s)
  expect tab.attribute(css("{necklace(1)} > .strand:nth-child(2) .cord"), "d") == before
  wait(3s)
  tab.click(css(".necklace-list button"))
  expect tab.attribute(cord, "d") == before
  expect tab.count(css(".trail[d='{before else "none"}']")) == 1
}
