// Reads as much of SVG as a slate uses, so that a test can see where a browser would draw things.
import scan { Scanner }

pub data Spot { x: F64, y: F64 }

pub fn Spot.distance_to(self, other: Spot) -> F64 {
  ((@x - other.x).powi(2) + (@y - other.y).powi(2)).sqrt()
}

// Where an element's own origin is on the page, and how far a step along each of its axes goes.
pub data Frame {
  origin: Spot = Spot { x: 0.0, y: 0.0 },
  across: Spot = Spot { x: 1.0, y: 0.0 },
  down: Spot = Spot { x: 0.0, y: 1.0 },
}

fn Frame.step(self, x: F64, y: F64) -> Spot {
  Spot { x: x * @across.x + y * @down.x, y: x * @across.y + y * @down.y }
}

pub fn Frame.spot(self, x: F64, y: F64) -> Spot {
  step = @step(x, y)
  Spot { x: @origin.x + step.x, y: @origin.y + step.y }
}

fn numbers_in(text: Str) -> List<F64> {
  text.words().map(word => word.to_float() else panic("not a number"))
}

fn Frame.transformed(self, name: Str, numbers: [F64]) -> Frame {
  match (name, numbers) {
    ("translate", [x, y]) => Frame { ..self, origin: @spot(x, y) }
    ("scale", [both]) => @transformed(name, [both, both])
    ("scale", [x, y]) => Frame { ..self, across: @step(x, 0.0), down: @step(0.0, y) }
    ("rotate", [degrees]) => {
      (sin, cos) = (degrees.to_radians().sin(), degrees.to_radians().cos())
      Frame { ..self, across: @step(cos, sin), down: @step(-sin, cos) }
    }
    else => panic("an unknown transform")
  }
}

// Its attributes include the colors that it inherits. A `use` has what it refers to as its child.
pub data Element {
  name: Text,
  attributes: Map<Text, Text> = Map(),
  frame: Frame = Frame {},
  children: List<Element> = [],
}

pub fn parse(file: Str) -> Element {
  var scanner = scan.new(file[1..])
  read_element(edit scanner, file, Element { name: "" })
}

const name_ends = ascii_set(" />")

// The scanner is just past the element's "<".
fn read_element(edit scanner: Scanner, file: Str, parent: Element) -> Element {
  var element = Element { name: scanner.eat_until_one_of(name_ends), frame: parent.frame }
  for name in ["color", "stroke", "fill"] { element.attributes[name] = parent.get(name) }
  while scanner.eat(" ") {
    name = scanner.eat_until('=')
    expect scanner.eat("='")
    element.attributes[name] = scanner.eat_until('\'').replace("&#39;", "'")
    expect scanner.eat("'")
  }

  transforms = copy element.get("transform")
  for transform in transforms.split(')') {
    (name, some(numbers)) = transform.trim().cut('(') else continue
    element.frame = element.frame.transformed(name, numbers_in(numbers))
  }

  if element.name == "use" {
    id = file.find_bytes(" id='{element.get("href")[1..]}'") else panic("nothing has that id")
    start = file[..id].find_last('<') else panic("the id isn't in a tag")

    // A definition may only use earlier ones, so one that uses itself can't recurse forever.
    var definition = scan.new(file[start + 1..])
    element.children.push(read_element(edit definition, file[..start], element))
  }

  if scanner.eat("/>") { return element }
  loop {
    _ = scanner.eat_until('<')
    if scanner.eat("</{element.name}>") { return element }
    expect scanner.eat("<")
    element.children.push(read_element(edit scanner, file, element))
  }
}

// Returns "" if there's no such attribute.
pub fn Element.get(self, name: Str) -> Str {
  if @attributes.get(name) is some(value) { value } else { "" }
}

// Whether any of its attributes has this text in it.
pub fn Element.mentions(self, text: Str) -> Bool {
  @attributes.any((_, value) => value.contains(text))
}

// As in SVG, a number that's left out is 0.
pub fn Element.number(self, name: Str) -> F64 { numbers_in(@get(name)).first() else 0.0 }

// Lists the elements inside this one that pass a test, in the order that they're drawn. It doesn't
// look inside those.
pub fn Element.select(self, is_wanted: fn(Element) -> Bool) -> List<Element> {
  var found = List<Element>()
  for child in @children {
    if is_wanted(child) { found.push(child) } else { found.append(child.select(is_wanted)) }
  }

  found
}

pub fn Element.only(self, is_wanted: fn(Element) -> Bool) -> Element {
  var found = @select(is_wanted)
  expect found.size == 1
  found.remove(0)
}

// The center of a circle or an ellipse.
pub fn Element.center(self) -> Spot { @frame.spot(@number("cx"), @number("cy")) }

const commands = ascii_set("MmLlHhVvQqCcZ")

// Lists the spots that each stroke of a path goes through. Of a curve, it only has the ends.
pub fn Element.strokes(self) -> List<List<Spot>> {
  var strokes = List<List<Spot>>(), x = 0.0, y = 0.0, scanner = scan.new(@get("d"))
  while scanner.next() is some(command) {
    numbers = numbers_in(scanner.eat_until_one_of(commands))
    (from_x, from_y) = if command is 'a'..='z' { (x, y) } else { (0.0, 0.0) }
    match command.lower_ascii() {
      'z' => continue
      'h' => x = from_x + numbers[0]
      'v' => y = from_y + numbers[0]
      else => {
        x = from_x + numbers[numbers.size - 2]
        y = from_y + numbers[numbers.size - 1]
      }
    }

    if command is 'M' | 'm' { strokes.push([]) }
    strokes[strokes.size - 1].push(@frame.spot(x, y))
  }

  strokes
}

// Lists the spots of this path, or of all the paths inside this group.
pub fn Element.spots(self) -> List<Spot> {
  @strokes().flat_map(stroke => stroke) + @children.flat_map(child => child.spots())
}

// A spot is inside an outline if a line from it to the right crosses that an odd number of times.
pub fn encloses(outline: [Spot], spot: Spot) -> Bool {
  var is_inside = false
  for at, from in outline {
    to = outline[(at + 1) % outline.size]
    if (from.y > spot.y) == (to.y > spot.y) { continue }
    crossing = from.x + (to.x - from.x) * (spot.y - from.y) / (to.y - from.y)
    if crossing > spot.x { is_inside = not is_inside }
  }

  is_inside
}

test "a path takes its place and its color from where it's used" {
  file = parse(
    "<svg><defs><path id='a' d='M1 2h3v4'/></defs><g color='red' transform='translate(10 20) scale(2) rotate(90)'><use href='#a'/></g></svg>"
  )
  path = file.only(each => each.name == "use").children[0]
  outline = path.spots()
  expect path.get("color") == "red"
  expect outline.map(spot => (spot.x.round(), spot.y.round()))
    == [(6.0, 22.0), (6.0, 28.0), (-2.0, 28.0)]
  expect encloses(outline, Spot { x: 5.0, y: 27.0 })
    and not encloses(outline, Spot { x: 0.0, y: 23.0 })
}
