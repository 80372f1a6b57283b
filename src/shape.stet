// Which passages of a tale the reader has opened.
import ./address { Part, is_within, precedes }

pub type Shape = folded | unfolded(Shape, Shape, Shape)

// The passages inside a folded one are folded too.
pub fn Shape.part(self, part: Part) -> Shape {
  :unfolded(first, second, third) = self else return :folded
  match part {
    :first => first
    :second => second
    :third => third
  }
}

// What's open inside one passage.
pub fn Shape.at(self, address: [Part]) -> Shape {
  [part, ..] = address else return self
  @part(part).at(address[1..])
}

fn Shape.with_part(self, part: Part, take inner: Shape) -> Shape {
  match part {
    :first => :unfolded(inner, @part(:second), @part(:third))
    :second => :unfolded(@part(:first), inner, @part(:third))
    :third => :unfolded(@part(:first), @part(:second), inner)
  }
}

pub fn Shape.is_open(self, address: [Part]) -> Bool {
  if self is :folded { return false }
  address.is_empty() or @part(address[0]).is_open(address[1..])
}

// Whether the sentence is one that the reader sees: it's folded, and all around it are open.
pub spec fn Shape.shows(self, address: [Part]) -> Bool {
  [part, ..] = address else return self is :folded
  self is not :folded and @part(part).shows(address[1..])
}

// The passage is inside a folded one.
pub spec fn Shape.hides(self, address: [Part]) -> Bool {
  address.size > 0 and (self is :folded or @part(address[0]).hides(address[1..]))
}

// The addresses of the sentences that show: all of them, once each, and in the story's order.
pub spec fn Shape.showing(self) -> [[Part]] {
  claim result.size > 0
  claim every address in result { @shows(address) }
  claim every i in 1..result.size { precedes(result[i - 1], result[i]) }

  :unfolded(first, second, third) = self else return [[]]
  inside([:first], first.showing())
    + inside([:second], second.showing())
    + inside([:third], third.showing())
}

pub spec fn inside(passage: [Part], addresses: [[Part]]) -> [[Part]] {
  addresses.map(address => passage + address)
}

pub proof fn none_is_left_out(shape: Shape, address: [Part]) {
  claim shape.showing().has(address) == shape.shows(address)

  if address.size > 0 { none_is_left_out(shape.part(address[0]), address[1..]) }
}

// Unless it's hidden, a passage reads the same by itself as it does in the whole tale.
pub proof fn a_passage_is_its_share_of_the_tale(shape: Shape, address: [Part]) {
  require not shape.hides(address)

  claim inside(address, shape.at(address).showing())
    == shape.showing().filter(other => is_within(other, address))

  if address.size > 0 {
    a_passage_is_its_share_of_the_tale(shape.part(address[0]), address[1..])
    within_one_part(:first, shape.part(:first).showing(), address)
    within_one_part(:second, shape.part(:second).showing(), address)
    within_one_part(:third, shape.part(:third).showing(), address)
    prove inside([address[0]], inside(address[1..], shape.at(address).showing()))
      == inside(address, shape.at(address).showing())
  }
}

proof fn within_one_part(part: Part, addresses: [[Part]], address: [Part]) {
  require address.size > 0

  claim inside([part], addresses).filter(other => is_within(other, address))
    == if part == address[0] {
      inside([part], addresses.filter(other => is_within(other, address[1..])))
    } else {
      []
    }

  if addresses.size > 0 {
    prove inside([part], addresses) == [[part] + addresses[0]] + inside([part], addresses[1..])
    within_one_part(part, addresses[1..], address)
  }
}

// Opens the passage, and any folded ones around it.
pub fn Shape.opened(self, address: [Part]) -> Shape {
  [part, ..] = address else return @with_part(:first, @part(:first))
  @with_part(part, @part(part).opened(address[1..]))
}

// Folds the passage, with all that's inside it.
pub fn Shape.folded_at(self, address: [Part]) -> Shape {
  if self is :folded { return :folded }
  [part, ..] = address else return :folded
  @with_part(part, @part(part).folded_at(address[1..]))
}

// Opens every folded sentence in the passage by one level.
pub fn Shape.deepened(self, address: [Part]) -> Shape {
  if address is [part, ..] { return @with_part(part, @part(part).deepened(address[1..])) }

  :unfolded(first, second, third) = self else return @opened([])
  :unfolded(first.deepened([]), second.deepened([]), third.deepened([]))
}

pub proof fn order_of_opening_is_ignored(shape: Shape, a: [Part], b: [Part]) {
  claim shape.opened(a).opened(b) == shape.opened(b).opened(a)

  if a.size > 0 and b.size > 0 {
    order_of_opening_is_ignored(shape.part(a[0]), a[1..], b[1..])
  }
}

pub proof fn opening_shows_the_parts(shape: Shape, address: [Part], part: Part) {
  require shape.shows(address)

  claim shape.opened(address).shows(address + [part])

  if address.size > 0 {
    opening_shows_the_parts(shape.part(address[0]), address[1..], part)
  }
}

pub proof fn folding_undoes_opening(shape: Shape, address: [Part]) {
  require shape.shows(address)

  claim shape.opened(address).folded_at(address) == shape

  if address.size > 0 { folding_undoes_opening(shape.part(address[0]), address[1..]) }
}

// This holds however much has been opened inside the passage.
pub proof fn folding_shows_the_sentence(shape: Shape, address: [Part]) {
  require shape.is_open(address)

  claim shape.folded_at(address).shows(address)

  if address.size > 0 {
    folding_shows_the_sentence(shape.part(address[0]), address[1..])
  }
}

pub proof fn folding_leaves_the_rest_alone(shape: Shape, address: [Part], other: [Part]) {
  require not is_within(other, address)

  claim shape.folded_at(address).shows(other) == shape.shows(other)

  if address.size > 0 and other.size > 0 and address[0] == other[0] {
    folding_leaves_the_rest_alone(shape.part(address[0]), address[1..], other[1..])
  }
}
