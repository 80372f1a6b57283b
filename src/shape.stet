// Which passages of a tale the reader has opened.
part shape_rules

import ./address { Part, is_within, precedes }

// Copies share their parts, so a change to one passage doesn't touch what's open elsewhere.
pub type Shape = folded | unfolded(Frozen<(Shape, Shape, Shape)>)

fn unfolded(take first: Shape, take second: Shape, take third: Shape) -> Shape {
  :unfolded(Frozen.of((first, second, third)))
}

// The passages inside a folded one are folded too.
pub fn Shape.part(self, part: Part) -> read Shape {
  :unfolded((first, second, third)) = self else return self
  match part {
    :first => first
    :second => second
    :third => third
  }
}

// What's open inside one passage.
pub fn Shape.at(self, address: [Part]) -> Shape {
  [part, ..] = address else return self
  @part(part).at(address[1..])
}

fn Shape.with_part(self, part: Part, take inner: Shape) -> Shape {
  match part {
    :first => unfolded(inner, @part(:second), @part(:third))
    :second => unfolded(@part(:first), inner, @part(:third))
    :third => unfolded(@part(:first), @part(:second), inner)
  }
}

pub fn Shape.is_open(self, address: [Part]) -> Bool {
  if self is :folded { return false }
  address.is_empty() or @part(address[0]).is_open(address[1..])
}

// Whether the sentence is one that the reader sees: it's folded, and all around it are open.
pub spec fn Shape.shows(self, address: [Part]) -> Bool {
  [part, ..] = address else return self is :folded
  self is not :folded and @part(part).shows(address[1..])
}

// The passage is inside a folded one.
pub spec fn Shape.hides(self, address: [Part]) -> Bool {
  address.size > 0 and (self is :folded or @part(address[0]).hides(address[1..]))
}

// How many of the passages around this one are open.
pub fn Shape.open_depth(self, address: [Part]) -> Int {
  claim 0 <= result <= address.size
  claim (result < address.size) == @hides(address)
  claim if @hides(address) { @shows(address[..result]) }

  if self is :folded or address.is_empty() { return 0 }
  1 + @part(address[0]).open_depth(address[1..])
}

// The addresses of the sentences that show: all of them, once each, and in the story's order.
pub spec fn Shape.showing(self) -> [[Part]] {
  claim result.size > 0
  claim every address in result { @shows(address) }
  claim every i in 1..result.size { precedes(result[i - 1], result[i]) }

  :unfolded((first, second, third)) = self else return [[]]
  inside([:first], first.showing())
    + inside([:second], second.showing())
    + inside([:third], third.showing())
}

pub spec fn inside(passage: [Part], addresses: [[Part]]) -> [[Part]] {
  addresses.map(address => passage + address)
}

// Opens the passage, and any folded ones around it.
pub fn Shape.opened(self, address: [Part]) -> Shape {
  if address is [part, ..] { return @with_part(part, @part(part).opened(address[1..])) }

  if self is :folded { unfolded(:folded, :folded, :folded) } else { self }
}

// Folds the passage, with all that's inside it.
pub fn Shape.folded_at(self, address: [Part]) -> Shape {
  if self is :folded { return :folded }
  [part, ..] = address else return :folded
  @with_part(part, @part(part).folded_at(address[1..]))
}

// Opens every folded sentence in the passage by one level.
pub fn Shape.deepened(self, address: [Part]) -> Shape {
  if address is [part, ..] { return @with_part(part, @part(part).deepened(address[1..])) }

  :unfolded((first, second, third)) = self else return @opened([])
  unfolded(first.deepened([]), second.deepened([]), third.deepened([]))
}
