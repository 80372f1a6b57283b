// An event in its place in the tale. All of a sentence follows from the seed and its address, and
// nothing from what else the reader has opened.
import random
import ./address { Address, Part }
import ./dice { Dice }
import ./events { Event }
import ./luck
import ./places { Keeper, Land, Route }
import ./unfold { unfold }
import ./world { World }

pub type Sentence {
  pub readonly address: Address,
  pub readonly event: Event,
  pub readonly before: World,
  pub readonly dice: Dice,

  // This chooses the words. It's handed down for as long as the same step is being told, so that a
  // step's beats agree with it.
  pub readonly wording: Dice,

  // The passage just around this sentence is about the very same event.
  pub readonly is_retold: Bool,

  // Where the seed cut the setbacks that are dealt out to the first five levels.
  pub readonly cut: u8,
}
  claim @event.can_happen(@before)

pub fn Sentence.after(self) -> World { @event.after(@before) }

// The whole story, in one sentence.
pub fn whole_tale(seed: Int) -> Sentence {
  claim result.address.is_empty()
  claim result.before == World.beginning(result.before.keeper)
  claim result.after() == World.ending(result.before.keeper)
  claim result.event is :get_crown(road) and road.has_three_lands()

  var rng = random.new(seed), lands = copy Land.all
  keeper = Keeper.all[rng.below(Keeper.all.size)]
  rng.shuffle(edit lands)
  route = Route { first: lands[0], second: lands[1], homeward: lands[2] }
  dice = Dice.new(rng.next())
  cut = u8(rng.below(256))
  before = World.beginning(keeper)
  Sentence {
    address: [],
    event: :get_crown(route),
    before,
    dice,
    wording: dice,
    is_retold: false,
    cut,
  }
}

pub fn Sentence.parts(self) -> (Sentence, Sentence, Sentence) {
  // Any sentence opens, whatever state she's in.
  claim never panics
  claim terminates

  claim result.0.before == @before
  claim result.1.before == result.0.after()
  claim result.2.before == result.1.after()
  claim result.2.after() == @after()
  claim result.0.address == @address + [:first]
  claim result.1.address == @address + [:second]
  claim result.2.address == @address + [:third]

  events = unfold(@event, @before, @dice, @is_retold, luck.deal(@address, @cut))
  first = @child(:first, events.0, @before)
  second = @child(:second, events.1, first.after())
  third = @child(:third, events.2, second.after())
  (first, second, third)
}

fn Sentence.child(self, part: Part, event: Event, before: World) -> Sentence {
  proved require event.can_happen(before)

  is_retold = event == @event
  dice = if is_retold { @dice.again() } else { @dice.for_part(part) }
  wording = if is_retold or event is :beat(_, _) { @wording } else { dice }
  Sentence { address: copy @address + [part], event, before, dice, wording, is_retold, cut: @cut }
}

pub fn Sentence.part(self, part: Part) -> Sentence {
  (first, second, third) = @parts()
  match part {
    :first => first
    :second => second
    :third => third
  }
}

// The sentence at an address that is counted from this one. It's none only if the address is too
// long for a list to hold.
pub spec fn Sentence.at(self, address: [Part]) -> Sentence? {
  [part, ..] = address else return self
  if @part(part) returns _ { @part(part).at(address[1..]) } else { none }
}

// This holds one sentence at a time, since an address can be as long as the reader likes.
pub fn Sentence.descendant(self, address: [Part]) -> Sentence {
  claim never panics
  claim result == @at(address)
  claim result.address == @address + address

  var sentence = self
  for depth, part in address {
    invariant sentence.at(address[depth..]) == @at(address)

    sentence = sentence.part(part)
  }

  sentence
}

test "a sentence knows its address" (seed: Int, address: Address) {
  expect whole_tale(seed).descendant(address).address == address
}
