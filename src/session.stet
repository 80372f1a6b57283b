// A conversation with a reader: one line in, some lines out.
import ./address { Address, Part }
import ./commands { Command, Mistake }
import ./ledger
import ./page
import ./shape { Shape }
import ./tale { Tale }

pub type Session { tale: Tale, last_opened: Address }

pub fn Session.new(seed: Int) -> Session { Session { tale: Tale.new(seed), last_opened: [] } }

pub fn Session.greeting(self) -> List<Text> {
  page.list(@tale.sentences())
    + ["", "Type a sentence's number to ask how it happened, or \"help\" for more."]
}

spec fn shape_after(command: Command, shape: Shape) -> Shape {
  match command {
    :open(address) => shape.opened(address)
    :more(address) => shape.deepened(address)
    :fold(address) => if shape.is_open(address) { shape.folded_at(address) } else { shape }
    :facts(_) | :loans(_) | :list | :print | :print_short | :help | :nothing | :quit => shape
  }
}

// Returns none if the reader wants to leave.
pub fn Session.reply(edit self, line: Str) -> List<Text>? {
  // Nothing that's typed changes the story, so nor can the order in which it's typed.
  claim @tale.is_same_story(old @tale)
  claim if commands.parse(line, old @last_opened) returns typed {
    @tale.shape == shape_after(typed, old @tale.shape)
  }

  claim if commands.parse(line, old @last_opened) returns :print_short { self == old self }
  claim if commands.parse(line, old @last_opened) fails _ { self == old self }

  command = commands.parse(line, @last_opened) catch mistake { return [explain(mistake)] }
  match command {
    :open(address) => @open(address)
    :more(address) => @more(address)
    :fold(address) => @fold(address)
    :facts(address) => page.before_and_after(@tale.sentence_at(address))
    :loans(address) => @loans(address)
    :list => page.list(@tale.sentences())
    :print => page.prose(@tale.sentences())
    :print_short => page.short_prose(@tale)
    :help => commands.help.lines().map(row => "{row}")
    :nothing => List<Text>()
    :quit => none
  }
}

table explain(mistake: Mistake) -> Str {
  :unknown_command => "That isn't a command. Type \"help\" for the list."
  :bad_address     => "A sentence's number is 0, or is made of 1s, 2s and 3s, like 2.1.3."
}

fn Session.open(edit self, address: [Part]) -> List<Text> {
  @tale.open(address)
  @last_opened = address

  sentence = @tale.sentence_at(address)
  (first, second, third) = sentence.parts()
  page.numbered(sentence) + [first, second, third].flat_map(part => page.numbered(part, "  "))
}

fn Session.more(edit self, address: [Part]) -> List<Text> {
  @tale.deepen(address)
  @last_opened = address
  page.list(@tale.passage(address))
}

fn Session.fold(edit self, passage: [Part]) -> List<Text> {
  if not @tale.shape.is_open(passage) { return ["{address.format(passage)} isn't open."] }

  @tale.fold(passage)

  // Step back out, so that folding again and again climbs to the top.
  @last_opened = passage.first_items(max(passage.size - 1, 0))
  page.numbered(@tale.sentence_at(passage))
}

fn Session.loans(self, passage: [Part]) -> List<Text> {
  number = address.format(passage)
  depth = @tale.shape.open_depth(passage)
  if depth < passage.size {
    return ["{number} is hidden inside {address.format(passage[..depth])}."]
  }

  sentences = @tale.sentences()
  loans = ledger.loans_in(sentences, passage)
  if loans.is_empty() { return ["No loan shows in {number}."] }

  loans.flat_map(
    loan => page.loan(loan.owner, sentences[loan.from].address, sentences[loan.to].address)
  )
}
