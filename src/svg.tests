// Works out where an SVG page's shapes land, as a browser would. It knows only the parts of SVG
// that the pages use, and panics at any other, so nothing that changes the picture is passed over.
import math { tau }

pub data Spot { x: F64, y: F64 }
pub data Bounds { left: F64, top: F64, right: F64, bottom: F64 }

// A shape or a piece of text, after all its transforms.
pub data Mark {
  tag: Text,
  style: Map<Text, Text>,   // Its attributes, and those of the groups around it.
  scale: F64,               // What the lengths in its style are multiplied by.
  lines: List<List<Spot>>,  // Its outlines, or the anchor of its text.
  text: Text,
}

// The page, or an <svg> inside it, which hides whatever is outside its frame.
pub data Picture { frame: Bounds, marks: List<Mark> }

pub fn Mark.get(self, name: Str) -> Text { @style.get(name) else "" }

pub fn Mark.length(self, name: Str) -> F64 { number(@style, name) * @scale }

pub fn Mark.middle(self) -> Spot {
  box = bounds(@lines.flat_map(line => line))
  Spot { x: (box.left + box.right) / 2.0, y: (box.top + box.bottom) / 2.0 }
}

// The page comes first, and then each picture inside it.
pub fn read(page: Str) -> List<Picture> {
  var tags = page.split('<').list()[1..].reversed()
  root = parse(edit tags)
  [left, top, width, height] = numbers(root.attributes["viewBox"]) else panic("a bad viewBox")
  frame = Bounds { left, top, right: left + width, bottom: top + height }
  var pictures: List<Picture> = [Picture { frame, marks: [] }]
  for child in root.children {
    paint(root, child, root.attributes, identity, 0, edit pictures)
  }

  pictures
}

data Element { tag: Text, attributes: Map<Text, Text>, children: List<Element>, text: Text }

const known_attributes: List<Text> = [
  "class", "cx", "cy", "d", "fill", "fill-opacity", "font-family", "font-size", "font-weight",
  "height", "href", "id", "opacity", "points", "r", "rx", "stroke", "stroke-dasharray",
  "stroke-linecap", "stroke-linejoin", "stroke-opacity", "stroke-width", "text-anchor",
  "transform", "viewBox", "width", "x", "xmlns", "y",
]

// Each of `tags` is what follows a "<", and the next is the last.
fn parse(edit tags: List<Str>) -> Element {
  (head, text) = (tags.pop() else panic("expected an element")).cut('>')
  (tag, rest) = head.trim_suffix("/").cut(' ')
  var element = Element { tag, attributes: Map(), children: [], text: text else "" }
  var unread = rest else ""
  while unread.cut('=') is (name, some(quoted)) {
    (value, some(after)) = quoted[1..].cut_text(quoted[..1]) else panic("an open quote")
    if not known_attributes.has(name.trim()) { panic("an unknown attribute, {name}") }
    element.attributes[name.trim()] = value
    unread = after
  }

  if head.ends_with("/") { return element }
  while not tags[tags.size - 1].starts_with("/{tag}>") {
    child = parse(edit tags)
    if child.tag == "tspan" { element.text.add(child.text) } else { element.children.push(child) }
  }

  // Whatever follows a <tspan> belongs to the same text.
  after_end = tags.pop()?.cut('>').1 else ""
  if tag == "tspan" { element.text.add(after_end) }
  element
}

fn Element.find(self, id: Str) -> Element? {
  if @attributes.get("id") == id { return self }
  @children.filter_map(child => child.find(id)).first()
}

fn paint(
  root: Element,
  element: Element,
  inherited: Map<Text, Text>,
  outer: Matrix,
  picture: Int,
  edit pictures: List<Picture>,
) {
  own = element.attributes
  var style = inherited
  for name, value in own { style[name] = value }
  place = outer.transformed(own.get("transform") else "")
  (x, y) = (number(own, "x"), number(own, "y"))
  (width, height) = (number(own, "width"), number(own, "height"))
  match element.tag {
    "title" | "defs" => {}
    "g" => for child in element.children {
      paint(root, child, style, place, picture, edit pictures)
    }
    "use" => {
      used = root.find(own["href"].trim_prefix("#")) else panic("nothing has that id")
      paint(root, used, style, place.moved(x, y), picture, edit pictures)
    }
    "svg" => {
      [left, top, across, down] = numbers(own["viewBox"]) else panic("a bad viewBox")
      if width * down != height * across { panic("a viewBox of another shape than its frame") }
      inner = place.moved(x, y).scaled(width / across).moved(-left, -top)
      frame = bounds(corners(x, y, width, height).map(spot => place.apply(spot)))
      inside = pictures.size
      pictures.push(Picture { frame, marks: [] })
      for child in element.children { paint(root, child, style, inner, inside, edit pictures) }
    }
    else => {
      lines: List<List<Spot>> = match element.tag {
        "rect" => [corners(x, y, width, height)]
        "circle" => {
          r = number(own, "r")
          [corners(number(own, "cx") - r, number(own, "cy") - r, 2.0 * r, 2.0 * r)]
        }
        "text" => [[Spot { x, y }]]
        "polyline" => [numbers(own["points"]).chunks(2).map(n => Spot { x: n[0], y: n[1] })]
        "path" => trace_path(own["d"])
        else => panic("an unknown element, {element.tag}")
      }

      pictures[picture].marks.push(Mark {
        tag: element.tag,
        style,
        scale: place.a.hypot(place.b),
        lines: lines.map(line => line.map(spot => place.apply(spot))),
        text: element.text.trim(),
      })
    }
  }
}

fn corners(x: F64, y: F64, width: F64, height: F64) -> List<Spot> {
  [(x, y), (x + width, y), (x + width, y + height), (x, y + height)].map(at => Spot {
    x: at.0,
    y: at.1,
  })
}

pub fn bounds(spots: [Spot]) -> Bounds {
  var box = Bounds { left: spots[0].x, top: spots[0].y, right: spots[0].x, bottom: spots[0].y }
  for spot in spots {
    box = Bounds {
      left: min(box.left, spot.x),
      top: min(box.top, spot.y),
      right: max(box.right, spot.x),
      bottom: max(box.bottom, spot.y),
    }
  }

  box
}

fn numbers(text: Str) -> List<F64> {
  words = text.replace("-", " -").replace(",", " ").words().list()
  words.map(word => word.to_float() else panic("{word} isn't a number"))
}

fn number(attributes: Map<Text, Text>, name: Str) -> F64 {
  numbers(attributes.get(name) else "0")[0]
}

fn trace_path(path: Str) -> List<List<Spot>> {
  letters = ascii_set_where(c => c.is_letter())
  commands = path.bytes.filter(c => c.is_letter())
  var lines = List<List<Spot>>(), at = Spot { x: 0.0, y: 0.0 }
  for index, arguments in path.split_in(letters)[1..] {
    if commands[index] == 'M' { lines.push([]) }
    edit line = lines[lines.size - 1]
    n = numbers(arguments)
    at = match (commands[index], n.size) {
      ('M', 2) => Spot { x: n[0], y: n[1] }
      ('H', 1) => Spot { ..at, x: n[0] }
      ('V', 1) => Spot { ..at, y: n[0] }
      ('h', 1) => Spot { ..at, x: at.x + n[0] }
      ('v', 1) => Spot { ..at, y: at.y + n[0] }
      ('l', 2) => Spot { x: at.x + n[0], y: at.y + n[1] }
      ('z', 0) => line[0]
      ('A', 7) if n[0] == n[1] => {
        end = Spot { x: n[5], y: n[6] }
        line.extend(along_arc(at, end, n[0], is_large: n[3] == 1.0, is_clockwise: n[4] == 1.0))
        end
      }
      else => panic("an unknown command in {path}")
    }

    line.push(at)
  }

  lines
}

// The spots that cut an arc into 18 equal parts.
fn along_arc(from: Spot, to: Spot, radius: F64, is_large: Bool, is_clockwise: Bool) -> List<Spot> {
  (dx, dy) = (to.x - from.x, to.y - from.y)
  aside = (radius * radius / (dx * dx + dy * dy) - 0.25).sqrt()
    * if is_large == is_clockwise { -1.0 } else { 1.0 }
  center = Spot { x: from.x + dx / 2.0 - dy * aside, y: from.y + dy / 2.0 + dx * aside }
  first = (from.y - center.y).atan2(from.x - center.x)
  var turn = (to.y - center.y).atan2(to.x - center.x) - first
  if is_clockwise and turn < 0.0 { turn += tau }
  if not is_clockwise and turn > 0.0 { turn -= tau }
  List.filled_by(17, part => {
    angle = first + turn * F64(part + 1) / 18.0
    Spot { x: center.x + radius * angle.cos(), y: center.y + radius * angle.sin() }
  })
}

data Matrix { a: F64 = 1.0, b: F64 = 0.0, c: F64 = 0.0, d: F64 = 1.0, x: F64 = 0.0, y: F64 = 0.0 }

const identity = Matrix {}

fn Matrix.apply(self, spot: Spot) -> Spot {
  Spot { x: @a * spot.x + @c * spot.y + @x, y: @b * spot.x + @d * spot.y + @y }
}

fn Matrix.times(self, inner: Matrix) -> Matrix {
  Spot { x, y } = @apply(Spot { x: inner.x, y: inner.y })
  (a, b) = (@a * inner.a + @c * inner.b, @b * inner.a + @d * inner.b)
  (c, d) = (@a * inner.c + @c * inner.d, @b * inner.c + @d * inner.d)
  Matrix { a, b, c, d, x, y }
}

fn Matrix.moved(self, x: F64, y: F64) -> Matrix { @times(Matrix { x, y }) }
fn Matrix.scaled(self, scale: F64) -> Matrix { @times(Matrix { a: scale, d: scale }) }

fn Matrix.transformed(self, transforms: Str) -> Matrix {
  (name, some(rest)) = transforms.cut('(') else return self
  (arguments, some(more)) = rest.cut(')') else panic("an open parenthesis")
  n = numbers(arguments)
  next = match (name.trim(), n.size) {
    ("translate", 2) => @moved(n[0], n[1])
    ("scale", 1) => @scaled(n[0])
    ("rotate", 1) => {
      (cos, sin) = (n[0].to_radians().cos(), n[0].to_radians().sin())
      @times(Matrix { a: cos, b: sin, c: -sin, d: cos })
    }
    ("matrix", 6) => @times(Matrix { a: n[0], b: n[1], c: n[2], d: n[3], x: n[4], y: n[5] })
    else => panic("an unknown transform, {name}")
  }

  next.transformed(more)
}

fn shown(line: [Spot]) -> Text {
  line.map(spot => "{(spot.x + 0.001).to_fixed(0)},{(spot.y + 0.001).to_fixed(0)}").join(" ")
}

test "shapes land where their transforms and frames put them" {
  [page, inset] = read("""
    <svg viewBox="0 0 200 100" fill="red"><defs><rect id="a" width="4" height="2"/></defs>
    <g transform="translate(10 20) rotate(90) scale(2)"><use href="#a"/></g>
    <text x='1' y='2'>One <tspan>two</tspan> three</text>
    <svg x="100" width="50" height="50" viewBox="5 5 10 10"><path d="M5 5h2v1z"/></svg></svg>
    """)
    else panic("expected two pictures")
  expect shown(page.marks[0].lines[0]) == "10,20 10,28 6,28 6,20"
  expect page.marks[1].text == "One two three" and page.marks[1].get("fill") == "red"
  expect inset.frame == Bounds { left: 100.0, top: 0.0, right: 150.0, bottom: 50.0 }
  expect shown(inset.marks[0].lines[0]) == "100,0 110,0 110,5 100,0"
}

test "an arc's flags choose among the four ways from its start to its end" {
  (flags, halfway) =
    each(("0 1", "71,71"), ("0 0", "29,29"), ("1 1", "171,171"), ("1 0", "-71,-71"))
  expect shown([trace_path("M100 0A100 100 0 {flags} 0 100")[0][9]]) == halfway
}
