// Which passages of a tale the reader has opened.
import ./address { Part }

pub type Shape = folded | unfolded(Shape, Shape, Shape)

// The passages inside a folded one are folded too.
pub fn Shape.part(self, part: Part) -> Shape {
  :unfolded(first, second, third) = self else return :folded
  match part {
    :first => first
    :second => second
    :third => third
  }
}

fn Shape.with_part(self, part: Part, take inner: Shape) -> Shape {
  match part {
    :first => :unfolded(inner, @part(:second), @part(:third))
    :second => :unfolded(@part(:first), inner, @part(:third))
    :third => :unfolded(@part(:first), @part(:second), inner)
  }
}

pub fn Shape.is_open(self, address: [Part]) -> Bool {
  if self is :folded { return false }
  address.is_empty() or @part(address[0]).is_open(address[1..])
}

// Whether the sentence is one that the reader sees: it's folded, and all around it are open.
pub spec fn Shape.shows(self, address: [Part]) -> Bool {
  [part, ..] = address else return self is :folded
  self is not :folded and @part(part).shows(address[1..])
}

// Opens the passage, and any folded ones around it.
pub fn Shape.opened(self, address: [Part]) -> Shape {
  [part, ..] = address else return @with_part(:first, @part(:first))
  @with_part(part, @part(part).opened(address[1..]))
}

// Folds the passage, with all that's inside it.
pub fn Shape.folded_at(self, address: [Part]) -> Shape {
  if self is :folded { return :folded }
  [part, ..] = address else return :folded
  @with_part(part, @part(part).folded_at(address[1..]))
}

// Opens every folded sentence in the passage by one level.
pub fn Shape.deepened(self, address: [Part]) -> Shape {
  if address is [part, ..] { return @with_part(part, @part(part).deepened(address[1..])) }

  :unfolded(first, second, third) = self else return @opened([])
  :unfolded(first.deepened([]), second.deepened([]), third.deepened([]))
}

pub proof fn order_of_opening_is_ignored(shape: Shape, a: [Part], b: [Part]) {
  claim shape.opened(a).opened(b) == shape.opened(b).opened(a)

  if a.size > 0 and b.size > 0 {
    order_of_opening_is_ignored(shape.part(a[0]), a[1..], b[1..])
  }
}

pub proof fn opening_shows_the_parts(shape: Shape, address: [Part], part: Part) {
  require shape.shows(address)

  claim shape.opened(address).shows(address + [part])

  if address.size > 0 {
    opening_shows_the_parts(shape.part(address[0]), address[1..], part)
  }
}

pub proof fn folding_undoes_opening(shape: Shape, address: [Part]) {
  require shape.shows(address)

  claim shape.opened(address).folded_at(address) == shape

  if address.size > 0 { folding_undoes_opening(shape.part(address[0]), address[1..]) }
}

// This holds however much has been opened inside the passage.
pub proof fn folding_shows_the_sentence(shape: Shape, address: [Part]) {
  require shape.is_open(address)

  claim shape.folded_at(address).shows(address)

  if address.size > 0 {
    folding_shows_the_sentence(shape.part(address[0]), address[1..])
  }
}

spec fn is_within(inner: [Part], outer: [Part]) -> Bool {
  outer.size == 0 or (inner.size > 0 and inner[0] == outer[0] and is_within(inner[1..], outer[1..]))
}

pub proof fn folding_leaves_the_rest_alone(shape: Shape, address: [Part], other: [Part]) {
  require not is_within(other, address)

  claim shape.folded_at(address).shows(other) == shape.shows(other)

  if address.size > 0 and other.size > 0 and address[0] == other[0] {
    folding_leaves_the_rest_alone(shape.part(address[0]), address[1..], other[1..])
  }
}
