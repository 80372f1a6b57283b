// Whole sessions of mixed commands, against a model that's written from README.md and NOTES.md. It
// takes its English from the program, but has its own numbers, its own record of what's open and
// its own layout.
import random
import ./abridge_model { expected_to_stay }
import ./address { Part }
import ./commands { help }
import ./sentence { Sentence, whole_tale }
import ./session { Session }
import ./words/facts { facts }
import ./words/telling { tell }

// Short numbers make commands meet in the same passages. A dot can still dig deeper.
type Digits = List<Part> where it.size <= 3
type Target = unnamed | number(Digits) | dotted(Digits)
type Verb = bare | open | how | more | fold | facts | loans
type Word = list | print | print_short | help | dance
type Action = aim(Verb, Target) | misaim(Verb) | say(Word)
type Spelling = plain | short | loud
type Turns = List<(Action, Spelling)> where it.size <= 24

// Within the model, 2.1 is "21" and the whole tale is "".
fn digits(parts: [Part]) -> Text { parts.map(part => "{Int(part) + 1}").join("") }

fn written(number: Str, stop: Str = ".") -> Text {
  if number == "" { "0" } else { number.char_list().map(digit => "{digit}").join(stop) }
}

fn Verb.word(self) -> Str {
  if self == :bare { "" } else { @name }
}

fn typed(action: Action, spelling: Spelling) -> Text {
  stop = if spelling == :short { "" } else { "." }
  line: Text = match action {
    :aim(verb, :unnamed) => verb.word()
    :aim(verb, :number(parts)) => "{verb.word()} {written(digits(parts), stop)}"
    :aim(verb, :dotted(parts)) => "{verb.word()} .{written(digits(parts), stop)}"
    :misaim(verb) => "{verb.word()} 1{stop}4"
    :say(word) => word.name.replace("_", " ")
  }

  if spelling == :loud { " \t{line.upper_ascii()}  " } else { line.trim() }
}

// The words fill lines of 78 columns, beside the label or else below it.
fn laid_out(label: Str, text: Str) -> List<Text> {
  var lines = List<Text>(), line = "{label}"
  if label.size > 30 { lines.push(replace(edit line, " ".repeat(6)).trim_end()) }

  margin = line.size
  for at, word in text.words().list() {
    if line.size + 1 + word.size > 78 {
      lines.push(replace(edit line, " ".repeat(margin)))
    } else if at > 0 {
      line.add(" ")
    }

    line.add(word)
  }

  lines + [line]
}

data Model { seed: Int, open: Set<Text> = Set(), last: Text = "" }

fn Model.sentence(self, number: Str) -> Sentence {
  var sentence = whole_tale(@seed)
  for digit in number.bytes {
    (first, second, third) = sentence.parts()
    sentence = [first, second, third][Int(digit - '1')]
  }

  sentence
}

fn Model.numbered(self, number: Str, indent: Str = "") -> List<Text> {
  laid_out("{indent}{written(number)}  ", tell(@sentence(number)))
}

fn Model.showing(self, number: Str) -> List<Text> {
  if not @open.has(number) { return ["{number}"] }
  [1, 2, 3].flat_map(digit => @showing("{number}{digit}"))
}

fn Model.list(self, passage: Str) -> List<Text> {
  @showing(passage).flat_map(number => @numbered(number))
}

fn Model.open_down_to(edit self, number: Str) {
  for size in 0..=number.size { @open.add(number[..size]) }
}

// The tools that `facts` says she has once the sentence is over, as in "toad's flask".
fn Model.tools_after(self, number: Str) -> List<Text> {
  facts(@sentence(number).after())
    .filter_map(fact => "{try (try fact.strip_prefix("She has the ")).strip_suffix(" on loan.")}")
}

// A tool, and the numbers of all the sentences that its loan runs through.
data Loan { tool: Text, numbers: List<Text>, is_over: Bool = false }

fn Model.all_loans(self) -> List<Loan> {
  var loans = List<Loan>()
  for number in @showing("") {
    var tools = @tools_after(number)
    for edit loan in loans {
      if loan.is_over { continue }
      loan.numbers.push(number)
      loan.is_over = not tools.has(loan.tool)
      tools.retain(tool => tool != loan.tool)
    }

    for tool in tools { loans.push(Loan { tool, numbers: [number] }) }
  }

  expect loans.all(loan => loan.is_over)
  loans
}

fn Model.loans(self, passage: Str) -> List<Text> {
  for shown in @showing("") {
    if shown != passage and passage.starts_with(shown) {
      return ["{written(passage)} is hidden inside {written(shown)}."]
    }
  }

  var lines = List<Text>()
  for Loan { tool, numbers, .. } in @all_loans() {
    if not numbers.any(number => number.starts_with(passage)) { continue }
    back = written(numbers[numbers.size - 1])
    lines += laid_out("{written(numbers[0])}  ", "The {tool}, back in {back}.")
  }

  if lines.is_empty() { ["No loan shows in {written(passage)}."] } else { lines }
}

const bad_number = "A sentence's number is 0, or is made of 1s, 2s and 3s, like 2.1.3."

fn Model.obey(edit self, verb: Verb, number: Str) -> List<Text> {
  match verb {
    :bare | :open | :how => {
      @open_down_to(number)
      @last = number
      @numbered(number) + [1, 2, 3].flat_map(digit => @numbered("{number}{digit}", "  "))
    }
    :more => {
      for shown in @showing(number) { @open_down_to(shown) }
      @last = number
      @list(number)
    }
    :fold => {
      if not @open.has(number) { return ["{written(number)} isn't open."] }
      @open.retain(other => not other.starts_with(number))
      @last = number[..max(number.size - 1, 0)]
      @numbered(number)
    }
    :facts => @numbered(number)
      + laid_out("  Before: ", facts(@sentence(number).before).join(" "))
      + laid_out("  After:  ", facts(@sentence(number).after()).join(" "))
    :loans => @loans(number)
  }
}

fn Model.short_prose(self) -> Text {
  sentences = @showing("").map(number => @sentence(number))
  var told = List<Text>()
  for at, stays in expected_to_stay(sentences) {
    if stays { told.push(tell(sentences[at])) }
  }

  told.join(" ")
}

// Prose comes as one long line. Its paragraphs are tested in page.tests.
fn Model.reply(edit self, action: Action) -> List<Text> {
  match action {
    :aim(:bare, :unnamed) => []
    :aim(:open | :how, :unnamed) | :misaim(_) => [bad_number]
    :aim(:more, :unnamed) => @obey(:more, "")
    :aim(:loans, :unnamed) => @obey(:loans, "")
    :aim(verb, :unnamed) => @obey(verb, @last)
    :aim(verb, :number(parts)) => @obey(verb, digits(parts))
    :aim(verb, :dotted(parts)) => @obey(verb, @last + digits(parts))
    :say(:list) => @list("")
    :say(:print) => [@showing("").map(number => tell(@sentence(number))).join(" ")]
    :say(:print_short) => [@short_prose()]
    :say(:help) => help.lines().map(row => "{row}")
    :say(:dance) => ["That isn't a command. Type \"help\" for the list."]
  }
}

// Each `more` can triple the tale, so one that's longer than this is folded up and begun again.
const longest_tale = 150

fn take_turn(
  edit session: Session,
  edit model: Model,
  action: Action,
  spelling: Spelling = :plain,
) {
  var reply = session.reply(typed(action, spelling)) else panic("the session ended")
  if action is :say(:print | :print_short) { reply = [reply.filter(line => line != "").join(" ")] }
  expected = model.reply(action)
  expect reply == expected
}

fn expect_agreement(seed: Int, turns: [(Action, Spelling)]) {
  var session = Session.new(seed), model = Model { seed }
  for (action, spelling) in turns {
    take_turn(edit session, edit model, action, spelling)
    if model.showing("").size > longest_tale {
      take_turn(edit session, edit model, :say(:list))
      take_turn(edit session, edit model, :aim(:fold, :number([])))
    }
  }

  take_turn(edit session, edit model, :say(:print_short))

  // These two show all that the session remembers.
  take_turn(edit session, edit model, :say(:list))
  take_turn(edit session, edit model, :aim(:facts, :unnamed))
}

test "every reply in a session is the model's" (seed: Int, turns: Turns) {
  set_time_limit(120s)
  expect_agreement(seed, turns)
}

test "every reply is the model's in a long session that keeps digging" (seed: Int) {
  set_time_limit(120s)
  var rng = random.new(seed), turns = List<(Action, Spelling)>()
  for _ in 0..60 {
    parts = List.filled_by(rng.below(4), _ => Part.all[rng.below(3)])
    verb = Verb.all[rng.below(Verb.all.size)]
    action: Action = match rng.below(20) {
      0 => :say(Word.all[rng.below(Word.all.size)])
      1 => :misaim(verb)
      2 => :aim(verb, :number(parts))
      3..=6 => :aim(verb, :unnamed)
      else => :aim(verb, :dotted(parts))
    }

    turns.push((action, Spelling.all[rng.below(Spelling.all.size)]))
  }

  expect_agreement(seed, turns)
}

test "loans are the model's at each level on the way down into nested errands" (seed: Int) {
  set_time_limit(120s)
  var rng = random.new(seed), session = Session.new(seed), model = Model { seed }

  // A cure is a middle part. The numbers grow long enough to need a line to themselves.
  for depth in 1..=18 {
    part: Part = if depth >= 3 and depth % 2 == 1 { :second } else { Part.all[rng.below(3)] }
    take_turn(edit session, edit model, :aim(:open, :dotted([part])))
    take_turn(edit session, edit model, :aim(:loans, :dotted([Part.all[rng.below(3)]])))
  }

  take_turn(edit session, edit model, :aim(:loans, :unnamed))
}
