import ../helpers { Creature }
import ../places { Place }
import ../powers { Power }
import ../samples { within_levels }
import ../sentence { whole_tale }
import ./reader
import ./telling { tell }

// All that can be said of it, whichever way the dice fall.
fn clauses(mishap: Mishap) -> List<Text> {
  List.filled_by(4, count => script(mishap, Dice.new(u64(count)))).flat_map(told => {
    var said: List<Text> = [told.arises.whole, told.cured, told.remedied.whole]
    said.extend(told.arises.beats)
    said.extend(told.remedied.beats)
    said
  })
}

test "a mishap's words call for no power that isn't among its needs" {
  for mishap in Mishap.all {
    for power in Power.all.filter(power => not mishap.needs.has(power)) {
      expect clauses(mishap).filter(clause => reader.calls_for(clause, power)) == []
    }
  }
}

// What the plot changes while she's in a place, or between two visits.
table changing(place: Place) -> Str {
  :mill          => "wheel millstone millstones millrace clapper grind grinding ground"
  :wood          => "thorn thorns hedge brambles"
  :river         => "bridge plank planks beams"
  :marsh         => "fog mist"
  :pass          => "snow drift road cairn"
  :moor          => "hound gallows"
  :giants_door   => "giant latch crow shut ajar open"
  :giants_hall   => "giant cat snore snoring wake awake asleep"
  :cave_mouth    => "boulder tunnel"
  :dragons_den   => "dragon dragon's fire flame flames wake awake"
  :tower_foot    => "door stair wizard cast spell frog"
  :wizards_study => "wizard cast spell frog broom cupboard"
  :city_gate     => "gate watch watchman watchmen arch"
  :throne_room   => "king queen chancellor throne daughter"
  :bridge or :far_bank or :doorway or :tunnel or :stair or :high_street => ""
}

test "a mishap suits any moment, as it names nothing there that the plot changes" {
  for mishap in Mishap.all {
    Setback { arises, cause, effect, cured, remedied } = words(mishap)
    told = " {arises} {cause} {effect} {cured} {remedied} ".replace(",", "")
    expect changing(mishap.place).words().filter(word => told.contains(" {word} ")) == []
    expect not told.contains("the crown") and not told.contains("apron")
  }
}

test "each place's helper asks a price, down to the finding of a button" {
  set_time_limit(120s)
  var paid = Set<Creature>()
  for seed in 0..20 {
    for sentence in within_levels(whole_tale(seed), 9) {
      :overcome(:wish(creature, :button)) = sentence.event else continue
      if tell(sentence.part(:first)).contains("found a button") { paid.add(creature) }
    }
  }

  expect Creature.all.filter(creature => creature.home is not none and not paid.has(creature)) == []
}
