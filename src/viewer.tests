// Reads an SVG file back, and plays it as a browser would. It knows only what the picture uses.

import vectors { vec2 }
import ./geometry { Point }

// `changes` says from when in the film, as a share of it, the element is shown or hidden.
pub data Element {
  tag: Text,
  attributes: Text,
  words: Text = "",
  changes: List<(F64, Bool)> = [],
  children: List<Element> = [],
}

pub fn read(svg: Str) -> Element {
  var unclosed: List<Element> = [Element { tag: "file", attributes: "" }]
  for piece in svg.trim_prefix("<").split('<') {
    (inside, some(words)) = piece.cut('>') else panic("a tag doesn't end")
    (tag, attributes) = inside.cut(' ')
    if not tag.starts_with("/") {
      unclosed.push(Element { tag, attributes: " {attributes else ""}", words })
      if not inside.ends_with("/") { continue }
    }

    element = unclosed.pop() else panic("the file is still open")
    expect tag == element.tag or tag == "/{element.tag}"
    edit parent = unclosed[unclosed.size - 1]
    if element.tag == "animate" {
      values = element.attribute("values").split(';').list()
      for index, time in element.attribute("keyTimes").split(';').list() {
        parent.changes.push((number(time), values[index] != "none"))
      }
    } else {
      parent.children.push(element)
    }
  }

  expect unclosed.size == 1
  unclosed[0].children[0]
}

pub fn number(text: Str) -> F64 {
  text.replace(",", "").to_float() else panic("it's not a number")
}

pub fn point(text: Str, separator: u8) -> Point {
  (x, some(y)) = text.cut(separator) else panic("a point has two numbers")
  vec2(number(x), number(y))
}

pub fn Element.attribute(self, name: Str) -> Str {
  (_, some(rest)) = @attributes.cut_text(" {name}=\"") else return ""
  rest.cut('"').0
}

// A text's position, or a rectangle's center.
pub fn Element.position(self) -> Point {
  corner = vec2(number(@attribute("x")), number(@attribute("y")))
  if @tag == "text" { return corner }
  corner + vec2(number(@attribute("width")), number(@attribute("height"))) * 0.5
}

// A path's corners.
pub fn Element.points(self) -> List<Point> {
  @attribute("d").trim_chars(ascii_set("MZ")).split('L').map(corner => point(corner, ' '))
}

pub fn Element.all(self, tag: Str) -> List<Element> { @children.filter(child => child.tag == tag) }

// What's on screen at a share of the way through the film, or with none, in a viewer that can't
// animate.
pub fn Element.at(self, moment: F64?) -> Element {
  var children = List<Element>()
  for child in @children {
    if child.is_shown(moment) { children.push(child.at(moment)) }
  }

  Element { tag: @tag, attributes: @attributes, words: @words, children }
}

fn Element.is_shown(self, moment: F64?) -> Bool {
  if moment is some(now) and @changes.last_where(change => change.0 <= now) is some(change) {
    return change.1
  }

  not @attributes.contains(` display="none"`)
}

// The moments at which any group appears or vanishes, in order. The film begins again at 1.
pub fn Element.moments(self) -> List<F64> {
  var found = @changes.map(change => change.0).filter(moment => moment < 1.0)
  for child in @children {
    if child.tag == "g" { found.extend(child.moments()) }
  }

  found.sort_by(moment => moment)
  found.dedup()
  found
}

// All the text in an element, in order.
pub fn Element.texts(self) -> List<Text> {
  if @tag == "text" { [@words] } else { @children.flat_map(child => child.texts()) }
}

test "a group is shown between its times, and without animation only if it isn't hidden" {
  film = read(
    `<svg><g display="none"><animate values="none;inline;none" keyTimes="0;0;0.5"/><text>a</text></g><g><animate values="none;inline;none" keyTimes="0;0.5;1"/><text>b</text></g></svg>`
  )
  expect film.moments() == [0.0, 0.5]
  expect film.at(each(0.0, 0.49)).texts() == ["a"]
  expect film.at(0.5).texts() == ["b"] and film.at(none).texts() == ["b"]
}
