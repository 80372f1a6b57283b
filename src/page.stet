// Lays sentences out as lines for the terminal.
import unicode/wrapping
import ./abridge
import ./address { Part }
import ./errand { errands_in }
import ./helpers { Helper }
import ./sentence { Sentence }
import ./tale { Tale }
import ./words/facts { facts, tool_name }
import ./words/telling { punctuate, tell }

const width = 78
const shortest_paragraph = 3
const longest_paragraph = 9

// A longer label gets a line to itself.
const longest_label = 30

fn wrap(text: Str, columns: Int) -> List<Text> {
  wrapping.at_spaces(text, F64(columns), word => F64(word.size))
}

// The text, in a column to the right of its label.
pub fn labeled(label: Str, text: Str) -> List<Text> {
  if label.size > longest_label { return ["{label.trim_end()}"] + labeled("      ", text) }

  var lines = wrap(text, width - label.size)
  for at, edit line in lines {
    line.insert(0, if at == 0 { label } else { " ".repeat(label.size) })
  }

  lines
}

pub fn numbered(sentence: Sentence, indent: Str = "") -> List<Text> {
  labeled("{indent}{address.format(sentence.address)}  ", tell(sentence))
}

pub fn list(sentences: [Sentence]) -> List<Text> {
  sentences.flat_map(sentence => numbered(sentence))
}

pub fn before_and_after(sentence: Sentence) -> List<Text> {
  numbered(sentence)
    + labeled("  Before: ", facts(sentence.before).join(" "))
    + labeled("  After:  ", facts(sentence.after()).join(" "))
}

pub fn loan(owner: Helper, from: [Part], to: [Part]) -> List<Text> {
  labeled("{address.format(from)}  ", punctuate("{tool_name(owner)}, back in {address.format(to)}"))
}

pub fn prose(sentences: [Sentence]) -> List<Text> { paragraphs(sentences, _ => true) }

pub fn short_prose(tale: Tale) -> List<Text> {
  sentences = tale.sentences()
  kept = abridge.kept(sentences, errands_in(tale))
  paragraphs(sentences, at => kept[at])
}

// Running prose, with a blank line between paragraphs. Leaving a sentence out moves no break.
fn paragraphs(sentences: [Sentence], is_kept: fn(Int) -> Bool) -> List<Text> {
  var lines = List<Text>(), start = 0
  while start < sentences.size {
    end = start + paragraph_size(sentences[start..])
    var told = List<Text>()
    for at in start..end {
      if is_kept(at) { told.push(tell(sentences[at])) }
    }

    start = end
    if told.is_empty() { continue }
    if not lines.is_empty() { lines.push("") }
    lines.append(wrap(told.join(" "), width))
  }

  lines
}

// A paragraph ends where the largest passage within reach begins.
fn paragraph_size(sentences: [Sentence]) -> Int {
  if sentences.size <= longest_paragraph { return sentences.size }

  var best = shortest_paragraph
  for size in shortest_paragraph..=longest_paragraph {
    if seam_depth(sentences[size].address) <= seam_depth(sentences[best].address) { best = size }
  }

  best
}

// The depth of the largest passage that begins with this sentence.
fn seam_depth(address: [Part]) -> Int {
  last_turn = address.find_last_where(part => part != :first) else return 0
  last_turn + 1
}

expect labeled("1  ", "word ".repeat(16)) == ["1  {"word ".repeat(15).trim()}", "   word"]
expect labeled("{"1.".repeat(20)}1  ", "Deep.") == ["{"1.".repeat(20)}1", "      Deep."]
