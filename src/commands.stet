// What a reader can type.
import ./address { Address, Part }

pub type Command =
  | open(Address)
  | more(Address)
  | fold(Address)
  | facts(Address)
  | loans(Address)
  | list
  | print
  | print_short
  | help
  | quit
  | nothing

pub type Mistake = unknown_command | bad_address

pub const help = """
  2.1        ask how: open sentence 2.1 into three (so do 21 and "open 2.1")
  .3         open the third part of the passage that you opened last
  more       open every sentence once more ("more 2.1" for just that passage)
  fold 2.1   fold a passage back into its sentence
  facts 2.1  show what must be true before and after a passage
  loans      show who lent her what ("loans 2.1" for just that passage)
  list       show the tale as it stands, with each sentence's number
  print      print the tale as it stands, as prose
             ("print short" leaves out the repeats)
  help       show this list
  quit       leave
  Sentence 0 is the whole tale. With no number, fold and facts mean the passage
  that you opened last.
  """

// `last` is the passage that the reader opened last.
pub fn parse(line: Str, last: [Part]) -> Command {
  lowered = line.lower_ascii()
  match lowered.words().list() {
    [] => :nothing
    ["open" | "how", word] => :open(parse_address(word, last))
    ["open" | "how"] => fail Mistake.bad_address
    ["more", word] => :more(parse_address(word, last))
    ["more"] => :more([])
    ["fold", word] => :fold(parse_address(word, last))
    ["fold"] => :fold(copy last)
    ["facts", word] => :facts(parse_address(word, last))
    ["facts"] => :facts(copy last)
    ["loans", word] => :loans(parse_address(word, last))
    ["loans"] => :loans([])
    ["list"] => :list
    ["print"] => :print
    ["print", "short"] => :print_short
    ["help" | "?"] => :help
    ["quit" | "q"] => :quit
    [word] if word[0] is '0'..='9' | '.' => :open(parse_address(word, last))
    else => fail Mistake.unknown_command
  }
}

fn parse_address(word: Str, last: [Part]) -> Address {
  if word.strip_prefix(".") is some(rest) and address.parse(rest) is some(inner) {
    return last + inner
  }

  address.parse(word) else fail Mistake.bad_address
}

expect parse(each("2.1", "21", " OPEN  2.1 ", "how 21", ".1"), [:second])
  == :open([:second, :first])

expect help.contains("print short")
expect parse("fold", [:second]) == :fold([:second])
expect parse("fold 0", [:second]) == :fold([])
expect parse("loans", [:second]) == :loans([])
expect parse(each("print short", " PRINT \t Short "), []) == :print_short
expect parse(each("print long", "print short 2", "short"), []) fails :unknown_command
expect parse(each("4", "open", "fold x", ".", "..1", "1.é"), []) fails :bad_address
expect parse(each("dance", "1 2", "print 1", "é"), []) fails :unknown_command
