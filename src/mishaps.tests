import ./helpers { Creature }
import ./troubles { Trial }

test "each place where she stops has four mishaps, and one helper, whose tool cures some of them" {
  stops = Set.of(Trial.all.map(trial => trial.helper.home))
  expect stops.size == 14
  for place in stops {
    [helper] = Creature.all.filter(creature => creature.home == place)
      else panic("{place} needs just one helper")
    expect at(place).size == 4
    expect at(place).any(mishap => mishap.remedy() == :tool_of(:creature(helper)))
  }
}

test "each mishap's remedy is to be had where it strikes" {
  for mishap in Mishap.all {
    if mishap.remedy is :tool_of(helper) { expect helper.is_found_at(mishap.place) }
  }
}
