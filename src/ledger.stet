// The loans that a reader can follow through the sentences that show.
import ./address { Part }
import ./events { Event }
import ./helpers { Helper }
import ./sentence { Sentence }
import ./tale { Tale }

// The two ends are positions in a list of sentences.
pub data Loan { owner: Helper, from: Int, to: Int }

// Whose tool the event leaves her holding, if she didn't have it before.
fn lender(event: Event) -> Helper? {
  :borrow(owner) | :step(:take_loan(owner)) | :beat(:take_loan(owner), :third) =
    event else return none
  owner
}

// These go by what she holds, as `facts` does, and not by the events.
spec fn begins(sentence: Sentence, owner: Helper) -> Bool {
  not sentence.before.holds(:tool_of(owner)) and leaves_holding(sentence, owner)
}

spec fn leaves_holding(sentence: Sentence, owner: Helper) -> Bool {
  sentence.after().holds(:tool_of(owner))
}

spec fn Loan.is_true_to(self, sentences: [Sentence]) -> Bool {
  0 <= @from < @to < sentences.size
    and begins(sentences[@from], @owner)
    and not leaves_holding(sentences[@to], @owner)
    and every at in @from..@to { leaves_holding(sentences[at], @owner) }
}

proof fn lender_agrees_with_facts(sentence: Sentence) {
  claim every owner: Helper { begins(sentence, owner) == (lender(sentence.event) == owner) }
}

pub spec fn ends_settled(sentences: [Sentence]) -> Bool {
  sentences.size > 0 and sentences[sentences.size - 1].after().is_settled()
}

fn loans(sentences: [Sentence]) -> List<Loan> {
  proved require ends_settled(sentences)

  claim never panics
  claim every loan in result { loan.is_true_to(sentences) }

  // Each is listed once, in the order in which they begin.
  claim every j in 0..result.size {
    every i in 0..j { result[i].from < result[j].from }
  }

  claim every at in 0..sentences.size {
    every owner: Helper {
      if begins(sentences[at], owner) {
        any loan in result { loan.from == at and loan.owner == owner }
      }
    }
  }

  var found = List<Loan>()
  for from, sentence in sentences {
    invariant every loan in found { loan.from < from and loan.is_true_to(sentences) }

    proof lender_agrees_with_facts(sentence)
    owner = lender(sentence.event) else continue
    length = sentences[from..].find_where(later => not later.after().holds(:tool_of(owner)))
      else panic("a tool was never given back")
    found.push(Loan { owner, from, to: from + length })
  }

  found
}

// Those that begin, end or are still running in the passage.
pub fn loans_in(sentences: [Sentence], passage: [Part]) -> List<Loan> {
  proved require ends_settled(sentences)

  claim if passage.is_empty() { result == loans(sentences) }

  loans(sentences).filter(loan => {
    sentences[loan.from..=loan.to].any(
      sentence => sentence.address.first_items(passage.size) == passage
    )
  })
}

pub proof fn a_tool_is_back_before_it_is_lent_again(tale: Tale, earlier: Loan, later: Loan) {
  require earlier.is_true_to(tale.sentences()) and later.is_true_to(tale.sentences())
  require earlier.owner == later.owner and earlier.from < later.from

  claim earlier.to < later.from
}
