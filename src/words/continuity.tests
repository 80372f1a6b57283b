// The English of one sentence mustn't contradict the English of another.
import random
import ../address { Address }
import ../events { Event }
import ../gestures { Gesture }
import ../hitches { Hitch }
import ../places { Keeper, Land }
import ../powers { Power }
import ../samples { a_seed_for_each_plot, address_of, dig, opened_to, within_levels }
import ../sentence { Sentence, whole_tale }
import ../snags { Snag }
import ./reader { read_closely }
import ./telling { tell }

// The words of a passage, once it's opened this many more levels.
fn passage(number: Str, levels: Int = 0, seed: Int = 1) -> Text {
  opened_to(seed, levels, number).passage(address_of(number)).map(tell).join(" ")
}

// Every such sentence down to this many levels, except those inside another.
fn search(whole: Sentence, levels: Int, is_wanted: fn(Event) -> Bool) -> List<Address> {
  var found = List<Address>()
  for sentence in within_levels(whole, levels) {
    if found.last() is some(outer) and sentence.address.first_items(outer.size) == outer {
      continue
    }

    if is_wanted(sentence.event) { found.push(sentence.address) }
  }

  found
}

const seeds = [1, 2, 17]

test "the seeds that are read closely have every thief and every land" {
  var keepers = Set<Keeper>(), lands = Set<Land>()
  for seed in seeds {
    whole = whole_tale(seed)
    keepers.add(whole.before.keeper)
    if whole.event is :get_crown(route) {
      lands.extend([route.first, route.second, route.homeward])
    }
  }

  expect keepers.size == 3 and lands.size == 5
}

test "a reader finds no contradiction in the first eight levels" {
  set_time_limit(120s)
  _ = read_closely(whole_tale(each(seeds)), [], 8)
}

test "a reader can follow her road in each of the 180 plots" {
  set_time_limit(120s)
  for seed in a_seed_for_each_plot() { _ = read_closely(whole_tale(seed), [], 4) }
}

test "a reader finds no contradiction, wherever the digging leads" (seed: Int) {
  set_time_limit(120s)
  var rng = random.new(seed)
  for depth in 6..=48 by 3 { _ = read_closely(whole_tale(seed), dig(edit rng, depth), 4) }
}

test "she finds nothing in the wizard's study once she has fled from it" {
  expect passage("2.3.3.2").contains("banister")
  outside = passage("2.3.3.3", 7)
  expect outside.contains("among the nettles") and not outside.contains("inkwell")
}

test "whatever she finds on a journey is within her reach" {
  set_time_limit(120s)
  journey = each("1.1.3", "1.2.3", "1.3.3", "2.1.3", "2.3.3", "3.1.3", "3.2.3")
  _ = read_closely(whole_tale(each(seeds)), address_of(journey), 6)
}

test "she finds nothing under the boot scraper while she is up the ladder" {
  (_, some(gone_up)) = passage("2.1.2.2", 6, seed: 2).cut_text("top rung") else panic("no climb")
  (aloft, some(_)) = gone_up.cut_text("slid down") else panic("she never came down")
  expect aloft.count("boot scraper") == 0
}

test "while she is off the ground, she does nothing on it" {
  set_time_limit(120s)
  (seed, climb) = each((2, "2.1.2.2"), (17, "2.1.2.2"), (1, "2.2.3"))
  _ = read_closely(whole_tale(seed), address_of(climb), 6)
}

test "she asks for no fan while she is blushing too hard to speak" {
  expect passage("1.1.2.2.2.3.3.3.1").contains("blushed too hard to speak")
  expect not passage("1.1.2.2.2.3.3.3.2.1.1.2").contains("She asked")
}

test "she says nothing and persuades nobody with a voice that only croaks" {
  expect passage("1.3.2.1.1.2.1.2").contains("came out as a croak")
  expect not passage("1.3.2.1.1.2.1.3").contains("She said")
  expect not passage("1.3.2.1.1.2.2.1").contains("She persuaded")
}

test "she keeps silent through the cure of any setback that stops her speaking" {
  set_time_limit(120s)
  whole = whole_tale(each(seeds))
  setback = each(snags.hindering(:speaking))
  cures = search(whole, 9, event => event == :overcome(setback))
  expect not cures.is_empty()
  for cure in cures { _ = read_closely(whole, cure, 4) }
}

test "she doesn't look under the hen with her eyes shut" {
  giving = passage("1.1.2.1.2.1.2.3", 7)
  (_, some(after)) = giving.cut_text("shut her eyes, ") else panic("she never shut them")
  (unseeing, some(_)) = after.cut_text("opened them") else panic("she never opened them")
  expect unseeing.count("looked under the hen") == 0
}

test "she looks at nothing while a creature hides what she gave it" {
  set_time_limit(120s)
  whole = whole_tale(each(seeds))
  givings = search(whole, 8, event => event is :step(:part_with(_, :wish(_, _))))
  expect not givings.is_empty()
  for giving in givings { _ = read_closely(whole, giving, 7) }
}

test "she doesn't flex fingers that are as stiff as clothes pegs" {
  expect passage("1.1.2.2.2.3.1.2.2.3.1.2").contains("as stiff as clothes pegs")
  expect passage("1.1.2.2.2.3.1.2.2.3.2.1", 5).count("flexed her fingers") == 0
}

test "she finds no dock leaf in a teapot that had nothing in it" {
  first_look = passage("2.2.3.1.3.2.1.1")
  expect first_look.contains("in a cold teapot")
    and not first_look.contains("there was nothing there")
  expect passage("2.2.3.1.3.3.2.1") == "She found a dock leaf in a cold teapot."
}

test "her apron doesn't come off or get smoothed flat with the crown bundled in it" {
  expect passage("2.3.3.1") == "She bundled the crown into her apron."
  carrying = passage("3.2.2", 7)
  expect carrying.contains("shawl slid down") and carrying.contains("smoothed her collar")
  expect not carrying.contains("apron")
}

test "the bundled crown and the fogbound peat-cutter stay unseen when they're told again" {
  expect passage("3.2.3.2.2")
    == "Presently word got around of what she was carrying, and people fell in behind her."
  expect passage("3.1.2.1.1.1.3", seed: 2)
    == "A moment later she found the peat-cutter by the sound of his hopping."
}

test "nobody sees what's hidden, all through the fog and her way home with the crown" {
  set_time_limit(120s)
  (seed, hidden) = each((2, "3.1.2.1"), (2, "3.1.2.2"), (1, "3.1"), (1, "3.2"))
  _ = read_closely(whole_tale(seed), address_of(hidden), 7)
}

test "she sees nothing through the cure of any setback that blinds her" {
  set_time_limit(120s)
  whole = whole_tale(each(seeds))
  cures =
    search(whole, 7, event => event is :overcome(trouble) and powers.taken_by(trouble) == :see)
  expect not cures.is_empty()
  for cure in cures { _ = read_closely(whole, cure, 5) }
}

test "she doesn't plait her hair with her fingers crossed" {
  expect passage("2.1.1.2.3.3.3.2.2").contains("plaited")
  expect not passage("2.1.1.2.3.3.2").contains("hooked one finger over the next")
}

test "she doesn't go for a comb once she has begun to hold still" {
  expect passage("1.1.2.2.1.3.2.2.2.1.3.1.3.2.1").contains("She went to the hedgehog")
  expect not passage("1.1.2.2.1.3.2.2.2.1.3.1.1").contains("stopped her feet")
}

test "she isn't only a miller's daughter once she is queen" {
  expect passage("3.3.3.3.3.3.2.2").contains("was queen")
  losing_heart = passage("3.3.3.3.3.3.2.3.2.3.1.1")
  expect losing_heart.contains("how small she was")
  expect not losing_heart.contains("only a miller's daughter")
}

test "whatever follows her crowning suits a queen" {
  set_time_limit(120s)
  expect read_closely(whole_tale(each(seeds)), address_of("3.3.3.3"), 8).knows("she is queen")
}

test "she does nothing boldly once her nerve has failed" {
  expect passage("1.1.2.3.1.2.2.1.1.2.1").contains("her nerve failed")
  expect not passage("1.1.2.3.1.2.2.1.1.2.2.2.1").contains("boldly")
}

test "a numb knuckle doesn't smart" {
  expect passage("1.1.2.1.1.3.2.3.2.1").contains("her fingers went numb")
  expect not passage("1.1.2.1.1.3.2.3.2.2.2.1.1.2").contains("smart")
}

// Otherwise new words for a trouble could leave the reader with nothing to check.
test "the reader notices each loss of a power, whether it's told whole or in beats" {
  set_time_limit(120s)
  whole = whole_tale(each(seeds))
  (power, plight) = each(
    (Power.speak, "she can't speak"),
    (Power.see, "she can't see"),
    (Power.use_fingers, "she can't use her fingers"),
  )
  losses =
    search(whole, 7, event => event is :step(:meet(trouble)) and powers.taken_by(trouble) == power)
  expect not losses.is_empty()
  for loss in losses {
    expect read_closely(whole, loss, 0).knows(plight)
    expect read_closely(whole, loss + [:third], 0).knows(plight)
  }
}

test "every snag, hitch and gesture turns up in the default tale" {
  events = Set.of(within_levels(whole_tale(1), 8).map(sentence => sentence.event))
  for snag in Snag.all { expect events.has(:overcome(:snag(snag))) }
  for gesture in Gesture.all { expect events.has(:step(:pause(gesture))) }
  for hitch in Hitch.all {
    expect events.any(event => event is :overcome(:hitch(met, _)) and met == hitch)
  }
}
