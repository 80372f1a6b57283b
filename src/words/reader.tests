// A careful reader, who knows of her only what the English has said so far. It never looks at the
// World or at the tables of words, so it catches words that the tracked facts don't bear out.
//
// It knows only the phrases below, so add any new way to say that she climbs, speaks or looks. It
// doesn't check the rest of the sentence in which she loses a power.
import ../address { Part }
import ../helpers { Creature }
import ../powers { Power }
import ../sentence { Sentence }
import ./telling { tell }

// Somewhere that the words can leave her, and what she can reach from there.
data Scene { signs: List<Text>, landmarks: List<Text> }

fn Scene.new(take signs: List<Text>, take landmarks: List<Text>) -> Scene {
  Scene { signs, landmarks }
}

// She starts in the first.
const scenes: List<Scene> = [
  Scene(["loaf", "her father"], ["sack", "hen", "scoop", "cobbles"]),
  Scene(["thornwood", "oaks", "trunks"], ["leaves", "stump", "toadstool", "nest"]),
  Scene(["grey river"], ["pebbles", "mussel", "willow", "driftwood"]),
  Scene(["onto the bridge"], ["knothole", "peg", "beam", "waterweed"]),
  Scene(["she crossed"], ["cow parsley", "milestone", "stile", "hoofprint"]),
  Scene(["marsh", "tussock", "reeds"], ["reeds", "heron's", "lily", "moss"]),
  Scene(["high pass", "eagles", "cairn"], ["flat stone", "ice", "goat's", "icicle"]),
  Scene(["gallows", "heather"], ["heather", "rabbit", "wool", "gorse"]),
  Scene(["giant's door"], ["scraper", "thatch", "milk bottle", "huge footprint"]),
  Scene(["doorsill", "doormat"], ["doorpost", "hinge", "doorstop", "mat"]),
  Scene(["giant's hall", "under her arm", "table legs"], ["flagstones", "crumb", "thimble", "rug"]),
  Scene(["dragon's cave", "speck of daylight"], ["scorched", "scale", "helmet", "loose stones"]),
  Scene(["under the rock", "along a wall"], ["ledge", "stalagmite", "claw mark", "soot"]),
  Scene(["dragon's den", "around her neck"], ["ashes", "goblet", "shield", "gauntlet"]),
  Scene(["wizard's tower", "banister"], ["ivy", "flowerpot", "barrel", "nettles"]),
  Scene(["stair", "round and up"], ["arrow slit", "tread", "candle", "mousehole"]),
  Scene(["wizard's study", "her apron"], ["atlas", "teapot", "crocodile", "inkwell"]),
  Scene(["city gate"], ["rut", "cabbage", "trough", "chink"]),
  Scene(["the arch", "fell in behind her"], ["doorstep", "barrow", "pump", "window box"]),
  Scene(["throne room"], ["carpet", "tapestry", "cushion", "potted palm"]),
]

// A state that some words put her in, until other words end it.
data Plight {
  name: Text,
  begins: List<Text>,
  ends: List<Text>,
  rules_out: List<Text> = [],  // what she can't do
  belies: List<Text> = [],     // what can't be said at all, whoever or whatever does it
  hides: List<Text> = [],      // the names for a thing that nobody can see

  // She can do these only in a sentence that has one of the excuses.
  doubts: List<Text> = [],
  excuses: List<Text> = [],
}

const seeing: List<Text> = [
  "looked", "saw", "glanced", "peered", "peeped", "stared", "watched", "noticed", "spied",
  "spotted", "read", "made out", "glimpsed", "gazed", "admired the", "recognized", "caught sight",
]

const plights: List<Plight> = [
  Plight {
    name: "she is off her feet",
    begins: [
      "she climbed", "she went up", "she hung from", "she swung a leg", "she slid down into",
      "she knelt", "she lay", "she crawled", "she sat", "armpits", "up to the knee",
    ],

    // The last three are a climb on foot, and words that sum up a whole journey or climb.
    ends: [
      "slid down to",
      "climbed down",
      "came down again",
      "on her feet",
      "stood up",
      "got up",
      "came back",
      "out again",
      "eagles",
      "and came to",
      "heaved the latch open",
    ],
    rules_out: [
      "found", "looked", "groped", "went to", "set", "trod", "stamped", "planted", "curtsy", "foot",
      "feet",
    ],
  },
  Plight {
    name: "her feet are wet",
    begins: ["tried the water", "up to the knee", "armpits"],
    ends: ["dried her feet"],
    rules_out: ["dry feet", "feet dry", "dry boots", "boots dry", "dry-shod", "without wetting"],
  },
  Plight {
    name: "the crown is in her apron",
    begins: ["crown in her apron", "crown into her apron"],
    ends: ["held up the crown"],
    belies: ["apron"],
    hides: ["crown", "was carrying", "she carried", "her bundle", "her prize", "gold"],
  },
  Plight {
    name: "she is queen",
    begins: ["queen", "was crowned", "on her head"],
    ends: [],
    belies: ["only a miller's daughter", "commoner", "peasant"],
  },
  Plight {
    name: "she has lost her nerve",
    begins: ["nerve failed", "heart sank"],
    ends: ["plucked up", "until she felt brave"],
    belies: ["bold", "boldly", "brave", "bravely", "fearlessly", "dared"],
  },
  Plight {
    name: "her fingers have no feeling",
    begins: ["went numb", "clothes pegs"],
    ends: ["fingers back to life", "warmed her fingers"],
    belies: ["smart", "smarted", "sting", "stung", "pricked", "sore", "throbbed"],
  },
  speechless(["got the hiccups", "was a hiccup"], ["her hiccups"]),
  speechless(["blushed", "a blush"], ["usual color", "cooled her cheeks"]),
  speechless(["voice dried up", "a croak"], ["her voice back", "soothed her throat"]),
  sightless(["she shut her eyes", "she closed her eyes"], ["looked again", "opened them"]),
  sightless(["fell over her eyes", "like a curtain"], ["out of her eyes", "combed back her hair"]),
  sightless(["a shadow fell", "make out nothing"], ["some light", "chased off the shadow"]),
  sightless(["cobweb drifted", "cobweb wrapped"], ["free of the cobweb", "swept the cobweb"]),
  sightless(["fog came down", "lost sight"], ["rid of the fog", "the fog away", "the fog went"]),
  clumsy(["went numb", "clothes pegs"], ["fingers back to life", "warmed her fingers"]),
  clumsy(["blob of resin", "she opened her hand"], ["unstuck", "softened the resin"]),
]

// An errand can come before any beat, so only the last beat of a gesture may leave her posing.
const pose = Plight {
  name: "an errand may call for that hand or foot before the gesture is over",
  begins: [
    "held", "hold of", "gripped", "clenched", "made a fist", "put her fist", "put her hand",
    "spread", "hooked", "crossed", "wound", "lifted", "raised", "put one foot", "slid", "bent",
    "feet apart", "stopped her", "still",
  ],
  ends: ["unclenched", "sprang off"],
}

fn speechless(take begins: List<Text>, take ends: List<Text>) -> Plight {
  rules_out: List<Text> = [
    "asked", "said", "called", "promised", "talked", "persuaded", "told", "spoke", "thanked",
    "with thanks", "agreed", "answered", "explained", "begged", "whispered", "shouted", "cried",
    "admit", "pointed out", "counted", "hummed", "sang", "tried a word", "chose her words",
    "her voice back", "cleared her throat",
  ]
  Plight { name: "she can't speak", begins, ends, rules_out }
}

fn sightless(take begins: List<Text>, take ends: List<Text>) -> Plight {
  by_eye: List<Text> = ["hunted out", "caught the", "shone", "tacked", "with the tweezers"]
  Plight {
    name: "she can't see",
    begins,
    ends,
    rules_out: seeing + by_eye,
    doubts: ["found", "came on", "discovered", "and there was", "and there lay"],
    excuses: ways_to_find_unseen(),
  }
}

// Finding counts as seeing, so new words for it are refused until they're vouched for here.
fn ways_to_find_unseen() -> List<Text> {
  felt: List<Text> = ["groped", "stuck all over with burrs"]

  // A sleeper snores, and a gloomy helper sighs.
  heard: List<Text> = ["heard", "by the sound", "dropped off to sleep", "too gloomy"]
  provided: List<Text> = ["found a way", "other lodgings"]
  felt + heard + provided + Creature.all.map(creature => "found {creature.title} a")
}

fn clumsy(take begins: List<Text>, take ends: List<Text>) -> Plight {
  rules_out: List<Text> = [
    "finger", "fingers", "fist", "palms", "opened her hand", "firm hold", "fiddly", "laced",
    "tacked", "plaited", "did up", "fastened", "played", "scraped a jig", "with the tweezers",
  ]
  Plight { name: "she can't use her fingers", begins, ends, rules_out }
}

// A sentence in small letters, with a space on each side of every word and every stop.
data Line { words: Text }

fn Line.new(text: Str) -> Line {
  var words = " "
  for letter in text.chars {
    if letter is ',' | '.' | ';' | ':' | '!' | '?' { words.push(' ') }
    words.push_char(letter.lower_ascii())
  }

  Line { words: words + " " }
}

fn Line.says_any(self, phrases: [Text]) -> Bool {
  phrases.any(phrase => @words.contains(" {phrase} "))
}

// Where each mention of any of the phrases starts, at the space in front of it.
fn Line.mentions(self, phrases: [Text]) -> List<Int> {
  var starts = List<Int>()
  for phrase in phrases {
    var from = 0
    while @words[from..].find_bytes(" {phrase} ") is some(distance) {
      starts.push(from + distance)
      from += distance + 1
    }
  }

  starts
}

// Whatever is done after a "she" is taken to be her doing, unless it comes straight after another.
fn is_her_doing(before: Str) -> Bool {
  is_another = before.ends_with(" who")
    or before.ends_with(" grandmother would have")
    or Creature.all.any(creature => before.ends_with(creature.title))
  "{before} ".contains(" she ") and not is_another
}

fn Line.has_her_do_any(self, deeds: [Text]) -> Bool {
  @mentions(deeds).any(at => is_her_doing(@words[..at]))
}

fn has_her_say(text: Str) -> Bool { Line(text).has_her_do_any(["said"]) }

test has_her_say {
  "She took the fan, and said so."                           => true
  "The moth said no, and she said please."                   => true
  "She bowed to the moth, who said no, and she said please." => true
  "She bowed to the moth, said please, and took the fan."    => true
  "She said: please!"                                        => true
  "She bowed, and the moth said so."                         => false
  "She bowed to the moth, who said no, and the toad said yes." => false
}

// A sentence about a journey leaves her in the last scene that it names.
fn Line.destination(self) -> Int {
  named = List
    .filled_by(scenes.size, at => at)
    .filter_map(at => (try @mentions(scenes[at].signs).max(), at))
  (_, scene) = named.max() else panic("the reader can't tell where this leaves her:{@words}")
  scene
}

// The line goes against the plight, before any of its words have put that right.
fn Plight.is_ignored_by(self, line: Line) -> Bool {
  end = line.mentions(@ends).min() else (line.words.size - 1)
  so_far = Line { words: line.words[..end + 1] }
  so_far.has_her_do_any(@rules_out)
    or so_far.says_any(@belies)
    or (so_far.says_any(@hides) and so_far.says_any(seeing))
    or (so_far.has_her_do_any(@doubts) and not so_far.says_any(@excuses))
}

// The line's last word on the matter decides.
fn Plight.holds_after(self, line: Line, held_before: Bool) -> Bool {
  end = line.mentions(@ends).max() else return held_before or line.says_any(@begins)
  line.mentions(@begins).any(start => start > end)
}

test "the reader goes by the order of the words within a sentence" {
  hiccups = speechless(["got the hiccups"], ["her hiccups"])
  expect hiccups.is_ignored_by(Line("She said thank you, and got rid of her hiccups."))
  expect not hiccups.is_ignored_by(Line("She got rid of her hiccups, and said thank you."))
  expect hiccups.holds_after(Line("She lost her hiccups, and got the hiccups again."), true)
  expect not hiccups.holds_after(Line("She got the hiccups, and lost her hiccups."), false)
}

// Whether the reader would object to the words while she is without the power.
pub fn calls_for(text: Str, power: Power) -> Bool {
  plight = match power {
    :speak => speechless([], [])
    :see => sightless([], [])
    :use_fingers => clumsy([], [])
  }

  plight.is_ignored_by(Line(text))
}

fn object_to(sentence: Sentence, reason: Str) {
  panic("{address.format(sentence.address)} reads \"{tell(sentence)}\", but {reason}")
}

// A search that fails shows that there's nothing to find, unless the words say that it wasn't
// thorough.
const half_searches: List<Text> = ["too hastily", "no further"]

// Scenes and plights are named by their positions.
pub type Reader { scene: Int, plights: Set<Int>, empty_landmarks: Set<Text> }

pub fn Reader.new() -> Reader { Reader { scene: 0, plights: Set(), empty_landmarks: Set() } }

pub fn Reader.knows(self, plight: Str) -> Bool { @plights.any(at => plights[at].name == plight) }

fn Reader.follow_search(edit self, sentence: Sentence, line: Line) {
  within_reach = scenes[@scene].landmarks
  landmarks = within_reach.filter(landmark => line.says_any([landmark]))
  if landmarks.is_empty() {
    object_to(sentence, "all that she can reach is {within_reach}")
  }

  if sentence.event is :beat(_, :first | :second) {
    if not line.says_any(half_searches) { @empty_landmarks.extend(landmarks) }
  } else if landmarks.any(landmark => @empty_landmarks.has(landmark)) {
    object_to(sentence, "she has searched there, and there was no such thing")
  }
}

fn Reader.after_sentence(self, sentence: Sentence) -> Reader {
  line = Line(tell(sentence))
  var next = self
  match sentence.event {
    :chapter(_, :walk(_, _)) | :step(:reach(:walk(_, _))) | :beat(:reach(:walk(_, _)), _) =>
      next.scene = line.destination()
    :step(:find(_)) | :beat(:find(_), _) => next.follow_search(sentence, line)
    :beat(:pause(_), :first | :second) if pose.holds_after(line, false) =>
      object_to(sentence, pose.name)
    else => {}
  }

  for at, plight in plights {
    was_in_it = @plights.has(at)
    if was_in_it and plight.is_ignored_by(line) { object_to(sentence, plight.name) }
    if plight.holds_after(line, was_in_it) {
      next.plights.add(at)
    } else {
      next.plights.swap_remove(at)
    }
  }

  next
}

// Reads a passage both folded and open, and each of its parts likewise, for this many levels. That
// stands for every uneven way of opening it so far.
pub fn Reader.after_passage(self, sentence: Sentence, levels: Int) -> Reader {
  folded = @after_sentence(sentence)
  if levels == 0 { return folded }

  (first, second, third) = sentence.parts()
  var opened = self
  for part in [first, second, third] { opened = opened.after_passage(part, levels - 1) }

  // The tale and its three acts don't say just where they leave her.
  if sentence.address.size > 1 { expect opened.scene == folded.scene }
  Reader {
    scene: opened.scene,
    plights: opened.plights.union(folded.plights),
    empty_landmarks: opened.empty_landmarks.union(folded.empty_landmarks),
  }
}

// Reads the tale as far as a passage, and then that passage for this many levels.
pub fn read_closely(whole: Sentence, address: [Part], levels: Int) -> Reader {
  var reader = Reader(), sentence = whole
  for part in address {
    _ = reader.after_sentence(sentence)
    for earlier in Part.all[..Int(part)] {
      reader = reader.after_passage(sentence.part(earlier), 2)
    }

    sentence = sentence.part(part)
  }

  reader.after_passage(sentence, levels)
}

// Reads just these sentences, one after another. An act doesn't say just where it leaves her, so
// the reader learns that from its chapters.
pub fn read_through(sentences: [Sentence]) {
  var reader = Reader()
  for sentence in sentences {
    reader = reader.after_passage(sentence, if sentence.address.size == 1 { 1 } else { 0 })
  }
}
