// What opening, folding and deepening do to the sentences that show. Tale.sentences claims that
// those are just the ones that are read. Nothing here runs.
part of shape

pub proof fn a_passage_is_hidden_or_shows_or_is_open(shape: Shape, address: [Part]) {
  claim shape.is_open(address) == not (shape.hides(address) or shape.shows(address))
  claim not (shape.hides(address) and shape.shows(address))
  decreases address.size

  if address.size > 0 {
    a_passage_is_hidden_or_shows_or_is_open(shape.part(address[0]), address[1..])
  }
}

pub proof fn none_is_left_out(shape: Shape, address: [Part]) {
  claim shape.showing().has(address) == shape.shows(address)
  decreases address.size

  if address.size > 0 { none_is_left_out(shape.part(address[0]), address[1..]) }
}

// Unless it's hidden, a passage reads the same by itself as it does in the whole tale.
pub proof fn a_passage_is_its_share_of_the_tale(shape: Shape, address: [Part]) {
  require not shape.hides(address)

  claim inside(address, shape.at(address).showing())
    == shape.showing().filter(other => is_within(other, address))

  if address.size > 0 {
    a_passage_is_its_share_of_the_tale(shape.part(address[0]), address[1..])
    within_one_part(:first, shape.part(:first).showing(), address)
    within_one_part(:second, shape.part(:second).showing(), address)
    within_one_part(:third, shape.part(:third).showing(), address)
    prove inside([address[0]], inside(address[1..], shape.at(address).showing()))
      == inside(address, shape.at(address).showing())
  }
}

proof fn within_one_part(part: Part, addresses: [[Part]], address: [Part]) {
  require address.size > 0

  claim inside([part], addresses).filter(other => is_within(other, address))
    == if part == address[0] {
      inside([part], addresses.filter(other => is_within(other, address[1..])))
    } else {
      []
    }

  if addresses.size > 0 {
    prove inside([part], addresses) == [[part] + addresses[0]] + inside([part], addresses[1..])
    within_one_part(part, addresses[1..], address)
  }
}

pub proof fn order_of_opening_is_ignored(shape: Shape, a: [Part], b: [Part]) {
  claim shape.opened(a).opened(b) == shape.opened(b).opened(a)
  decreases a.size

  if a.size > 0 and b.size > 0 {
    order_of_opening_is_ignored(shape.part(a[0]), a[1..], b[1..])
  }
}

pub proof fn opening_shows_the_parts(shape: Shape, address: [Part], part: Part) {
  require shape.shows(address)

  claim shape.opened(address).shows(address + [part])

  if address.size > 0 {
    opening_shows_the_parts(shape.part(address[0]), address[1..], part)
  }
}

// The three parts take the sentence's place, and nothing else comes or goes.
pub proof fn opening_changes_one_sentence(shape: Shape, address: [Part], other: [Part]) {
  require shape.shows(address)

  claim shape.opened(address).shows(other)
    == if is_within(other, address) { other.size == address.size + 1 } else { shape.shows(other) }

  if address.size > 0 and other.size > 0 {
    opening_changes_one_sentence(shape.part(address[0]), address[1..], other[1..])
  }
}

// This holds for a hidden sentence too.
pub proof fn opening_leaves_the_rest_alone(shape: Shape, address: [Part], other: [Part]) {
  claim shape.opened(address).is_open(other) == (shape.is_open(other) or is_within(address, other))
  claim if shape.shows(other) and not is_within(address, other) {
    shape.opened(address).shows(other)
  }

  decreases address.size

  if address.size > 0 and other.size > 0 {
    opening_leaves_the_rest_alone(shape.part(address[0]), address[1..], other[1..])
  }
}

pub proof fn opening_again_changes_nothing(shape: Shape, address: [Part]) {
  require shape.is_open(address)

  claim shape.opened(address) == shape

  if address.size > 0 {
    opening_again_changes_nothing(shape.part(address[0]), address[1..])
  }
}

pub proof fn folding_undoes_opening(shape: Shape, address: [Part]) {
  require shape.shows(address)

  claim shape.opened(address).folded_at(address) == shape

  if address.size > 0 { folding_undoes_opening(shape.part(address[0]), address[1..]) }
}

// This holds however much has been opened inside the passage.
pub proof fn folding_shows_the_sentence(shape: Shape, address: [Part]) {
  require shape.is_open(address)

  claim shape.folded_at(address).shows(address)

  if address.size > 0 {
    folding_shows_the_sentence(shape.part(address[0]), address[1..])
  }
}

pub proof fn folding_leaves_the_rest_alone(shape: Shape, address: [Part], other: [Part]) {
  require not is_within(other, address)

  claim shape.folded_at(address).shows(other) == shape.shows(other)
  decreases address.size

  if address.size > 0 and other.size > 0 and address[0] == other[0] {
    folding_leaves_the_rest_alone(shape.part(address[0]), address[1..], other[1..])
  }
}

// A part shows afterward just when its sentence did before.
pub proof fn deepening_opens_each_sentence_once(
  shape: Shape,
  address: [Part],
  other: [Part],
  part: Part,
) {
  require not shape.hides(address) and is_within(other, address)

  claim shape.deepened(address).shows(other + [part]) == shape.shows(other)
  decreases other.size

  if other.size > 0 {
    deepening_opens_each_sentence_once(shape.part(other[0]), rest(address), other[1..], part)
  }
}

pub proof fn deepening_leaves_the_rest_alone(shape: Shape, address: [Part], other: [Part]) {
  require not shape.hides(address) and not is_within(other, address)

  claim shape.deepened(address).shows(other) == shape.shows(other)

  if other.size > 0 and address[0] == other[0] {
    deepening_leaves_the_rest_alone(shape.part(address[0]), address[1..], other[1..])
  }
}

// This covers the hidden passages, which the two above leave out.
pub proof fn deepening_a_folded_passage_opens_it(shape: Shape, address: [Part]) {
  require not shape.is_open(address)

  claim shape.deepened(address) == shape.opened(address)
  decreases address.size

  if address.size > 0 {
    deepening_a_folded_passage_opens_it(shape.part(address[0]), address[1..])
  }
}

// Deepening the whole of a passage deepens the whole of each of its parts.
spec fn rest(address: [Part]) -> [Part] {
  if address.size > 0 { address[1..] } else { address }
}

// A hidden passage is left out, since the other `more` may bring it to light first.
pub proof fn order_of_deepening_is_ignored(shape: Shape, a: [Part], b: [Part]) {
  require not shape.hides(a) and not shape.hides(b)

  claim shape.deepened(a).deepened(b) == shape.deepened(b).deepened(a)

  if a.size == 0 {
    deepening_the_whole_can_wait(shape, b)
  } else if b.size == 0 {
    // This is the same case, the other way round.
    deepening_the_whole_can_wait(shape, a)
  } else if a[0] == b[0] {
    order_of_deepening_is_ignored(shape.part(a[0]), a[1..], b[1..])
  }
}

proof fn deepening_the_whole_can_wait(shape: Shape, address: [Part]) {
  require not shape.hides(address)

  claim shape.deepened([]).deepened(address) == shape.deepened(address).deepened([])
  decreases address.size

  if address.size > 0 {
    deepening_the_whole_can_wait(shape.part(address[0]), address[1..])
  }
}

// Where neither passage is inside the other, it doesn't matter whether they're hidden.
pub proof fn order_is_ignored_in_separate_passages(shape: Shape, a: [Part], b: [Part]) {
  require not is_within(a, b) and not is_within(b, a)

  claim shape.deepened(a).opened(b) == shape.opened(b).deepened(a)
  claim shape.deepened(a).deepened(b) == shape.deepened(b).deepened(a)
  decreases a.size

  if a[0] == b[0] {
    order_is_ignored_in_separate_passages(shape.part(a[0]), a[1..], b[1..])
  }
}
