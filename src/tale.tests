import ./address { Address }
import ./samples { opened_at }

test "opening a sentence puts its three parts in its place, and folding takes them out" (
  seed: Int,
  addresses: List<Address>,
  pick: u16,
) {
  var tale = opened_at(seed, addresses)
  before = tale.sentences()
  at = Int(pick) % before.size
  (first, second, third) = before[at].parts()

  tale.open(before[at].address)
  expect tale.sentences() == before[..at] + [first, second, third] + before[at + 1..]

  tale.open(second.address + [:third, :first])
  tale.fold(before[at].address)
  expect tale.sentences() == before
}

test "the order of opening makes no difference" (seed: Int, addresses: List<Address>) {
  expect opened_at(seed, addresses).sentences() == opened_at(seed, addresses.reversed()).sentences()
}
