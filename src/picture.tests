// Reads a plot back as a person would, by its labels and by what lines up with what. It uses none
// of the plot's own code or layout.
import html

data Element { tag: html.Tag, text: Text }

pub type Picture { elements: List<Element> }

pub data Spot { x: F64, y: F64 }
pub data Badge { label: Text, color: Text, at: Spot }

// A line of the legend. Its cells are found by their column's heading.
pub data Entry { badge: Badge, cells: Map<Text, Text> }

pub fn Picture.new(svg: Str) -> Picture {
  tokens = html.tokens(svg)
  var elements = List<Element>()
  for i, token in tokens {
    :start(tag) = token else continue
    text = if tokens.get(i + 1) is some(:text(inner)) { inner } else { "" }
    elements.push(Element { tag, text })
  }

  Picture { elements }
}

pub fn number(text: Str) -> F64 { text.to_float() else panic("{text} should be a number") }

fn Element.get(self, name: Str) -> Str { @tag.get(name) else panic("{name} should be there") }

fn Element.number(self, name: Str) -> F64 { number(@get(name)) }

fn Picture.of_class(self, class: Str) -> List<Element> {
  @elements.filter(element => element.tag.get("class") == class)
}

// A badge is a group of a circle and a text.
fn Picture.badges(self) -> List<Badge> {
  var badges = List<Badge>()
  for i, element in @elements {
    if element.tag.get("class") != "badge" { continue }
    [x, y] = element.get("transform").trim_prefix("translate(").trim_suffix(")").words().list()
      else panic("a badge is moved along both axes")
    badges.push(Badge {
      label: @elements[i + 2].text,
      color: @elements[i + 1].get("fill"),
      at: Spot { x: number(x), y: number(y) },
    })
  }

  badges
}

pub fn Picture.legend(self) -> List<Entry> {
  headings = @of_class("header")
  first = headings.first() else return []
  @badges().filter(badge => badge.at.y > first.number("y")).map(badge => {
    beside = @of_class("entry").filter(cell => cell.number("y").is_near(badge.at.y, 6.0))
    cells = Map.of(headings, heading => {
      [cell] = beside.filter(each => each.number("x") == heading.number("x"))
        else panic("one cell should be under each heading")
      (heading.text, cell.text)
    })

    Entry { badge, cells }
  })
}
