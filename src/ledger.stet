// The loans that a reader can follow through the sentences that show.
import ./address { Part }
import ./events { Event }
import ./helpers { Helper }
import ./sentence { Sentence }

// The two ends are positions in a list of sentences.
pub data Loan { owner: Helper, from: Int, to: Int }

// Whose tool the event leaves her holding, if she didn't have it before.
fn lender(event: Event) -> Helper? {
  :borrow(owner) | :step(:take_loan(owner)) | :beat(:take_loan(owner), :third) =
    event else return none
  owner
}

// The sentences have to run to the end of the tale, where every tool is back.
pub fn loans(sentences: [Sentence]) -> List<Loan> {
  var found = List<Loan>()
  for from, sentence in sentences {
    owner = lender(sentence.event) else continue
    length = sentences[from..].find_where(later => not later.after().holds(:tool_of(owner)))
      else panic("a tool was never given back")
    found.push(Loan { owner, from, to: from + length })
  }

  found
}

// Those that begin, end or are still running in the passage.
pub fn loans_in(sentences: [Sentence], passage: [Part]) -> List<Loan> {
  loans(sentences).filter(loan => {
    sentences[loan.from..=loan.to].any(
      sentence => sentence.address.first_items(passage.size) == passage
    )
  })
}
