// Reads a plot back as a person would, by its labels and by what lines up with what. It uses none
// of the plot's own code or layout.
import html

data Element { tag: html.Tag, text: Text }

pub type Picture { elements: List<Element> }

pub data Spot { x: F64, y: F64 }
pub data Badge { label: Text, color: Text, at: Spot }
pub data Mark { color: Text, at: Spot, leads_to: Spot }
pub data Shape { color: Text, corners: List<Spot> }

// How an axis turns values into pixels.
pub data Scale { zero: F64, pixels_per_unit: F64 }

// A line of the legend. Its cells are found by their column's heading.
pub data Entry { badge: Badge, cells: Map<Text, Text> }

pub fn Picture.new(svg: Str) -> Picture {
  tokens = html.tokens(svg)
  var elements = List<Element>()
  for i, token in tokens {
    :start(tag) = token else continue
    text = if tokens.get(i + 1) is some(:text(inner)) { inner } else { "" }
    elements.push(Element { tag, text })
  }

  Picture { elements }
}

// A browser shows an error in place of an SVG file that doesn't.
pub fn closes_every_tag(svg: Str) -> Bool {
  var open = List<Text>()
  for token in html.tokens(svg) {
    if token is :start(tag) and not tag.is_self_closing { open.push(tag.name) }
    if token is :end(name) and open.pop() != name { return false }
  }

  open.is_empty()
}

pub fn number(text: Str) -> F64 { text.to_float() else panic("{text} should be a number") }

fn Element.get(self, name: Str) -> Str { @tag.get(name) else panic("{name} should be there") }

fn Element.number(self, name: Str) -> F64 { number(@get(name)) }

fn Picture.of_class(self, class: Str) -> List<Element> {
  @elements.filter(element => element.tag.get("class") == class)
}

fn Element.points(self) -> List<Spot> {
  @get("points").words().map(pair => {
    (x, some(y)) = pair.cut(',') else panic("a point has two numbers")
    Spot { x: number(x), y: number(y) }
  })
}

// Returns the numbers in a path of straight lines.
fn Element.path(self) -> List<F64> {
  spaced = @get("d").trim_prefix("M").replace("V", " ").replace("H", " ").replace("L", " ")
  spaced.words().map(word => number(word))
}

// A badge is a group of a circle and a text.
pub fn Picture.badges(self) -> List<Badge> {
  var badges = List<Badge>()
  for i, element in @elements {
    if element.tag.get("class") != "badge" { continue }
    [x, y] = element.get("transform").trim_prefix("translate(").trim_suffix(")").words().list()
      else panic("a badge is moved along both axes")
    badges.push(Badge {
      label: @elements[i + 2].text,
      color: @elements[i + 1].get("fill"),
      at: Spot { x: number(x), y: number(y) },
    })
  }

  badges
}

pub fn Picture.legend(self) -> List<Entry> {
  headings = @of_class("header")
  first = headings.first() else return []
  @badges().filter(badge => badge.at.y > first.number("y")).map(badge => {
    beside = @of_class("entry").filter(cell => cell.number("y").is_near(badge.at.y, 6.0))
    cells = Map.of(headings, heading => {
      [cell] = beside.filter(each => each.number("x") == heading.number("x"))
        else panic("one cell should be under each heading")
      (heading.text, cell.text)
    })

    Entry { badge, cells }
  })
}

pub fn Picture.time_scale(self) -> Scale { @scale('V', 0) }

pub fn Picture.level_scale(self) -> Scale { @scale('H', 1) }

// Works a scale out from the grid lines that run in one direction, each of which has a label.
fn Picture.scale(self, direction: u8, coordinate: Int) -> Scale {
  var ticks = List<(F64, F64)>()
  for i, element in @elements {
    if element.tag.get("class") == "grid" and element.get("d").has(direction) {
      ticks.push((number(@elements[i + 1].text), element.path()[coordinate]))
    }
  }

  ((low, low_pixel), (high, high_pixel)) = (ticks[0], ticks[ticks.size - 1])
  pixels_per_unit = (high_pixel - low_pixel) / (high - low)
  scale = Scale { zero: low_pixel - low * pixels_per_unit, pixels_per_unit }
  for (value, pixel) in ticks { expect scale.pixel(value).is_near(pixel, 0.02) }
  scale
}

pub fn Scale.pixel(self, value: F64) -> F64 { @zero + value * @pixels_per_unit }

// Returns how many pixels a spot is inside the axes, which is negative if it's outside.
pub fn Picture.margin_of(self, spot: Spot) -> F64 {
  [left, top, bottom, right] = @of_class("frame")[0].path() else panic("there are two axes")
  min(min(spot.x - left, right - spot.x), min(spot.y - top, bottom - spot.y))
}

pub fn Picture.is_along_top(self, spot: Spot) -> Bool { spot.y == @of_class("frame")[0].path()[1] }

pub fn Picture.line(self, class: Str) -> List<Spot> {
  [line] = @of_class(class).filter(element => element.tag.name == "polyline")
    else panic("there should be one {class} line")
  line.points()
}

// Returns where a line that runs from left to right crosses x.
pub fn y_at(line: [Spot], x: F64) -> F64 {
  after = line.partition_point(spot => spot.x < x).clamp(1, line.size - 1)
  (a, b) = (line[after - 1], line[after])
  a.y + (b.y - a.y) * (x - a.x) / (b.x - a.x)
}

// A mark is a dot, which comes after the line that leads from it to a badge.
pub fn Picture.marks(self) -> List<Mark> {
  var marks = List<Mark>()
  for i, dot in @elements {
    if dot.tag.get("class") != "apex" { continue }
    at = Spot { x: dot.number("cx"), y: dot.number("cy") }
    line = @elements[i - 1].path()
    expect Spot { x: line[0], y: line[1] } == at
    leads_to = match line[2..] {
      [y] => Spot { x: at.x, y }
      [x, y] => Spot { x, y }
      else => panic("a mark's line is straight")
    }

    marks.push(Mark { color: dot.get("fill"), at, leads_to })
  }

  marks
}

pub fn Picture.shapes(self) -> List<Shape> {
  @of_class("peak").map(polygon => Shape { color: polygon.get("fill"), corners: polygon.points() })
}

pub fn Picture.unrecorded_from(self) -> F64? { @of_class("unrecorded").first()?.number("x") }

// The shoelace formula, in square pixels.
pub fn Shape.area(self) -> F64 {
  var twice = 0.0
  for i, a in @corners {
    b = @corners[(i + 1) % @corners.size]
    twice += a.x * b.y - b.x * a.y
  }

  twice.abs() / 2.0
}

// A line that's drawn through a point in each pixel column is this close to the true curve.
pub const tolerance = 0.25

pub fn Spot.is_near(self, other: Spot) -> Bool {
  @x.is_near(other.x, tolerance) and @y.is_near(other.y, tolerance)
}
