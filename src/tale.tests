import ./address { Address }

fn opened(seed: Int, addresses: [Address]) -> Tale {
  var tale = Tale.new(seed)
  for address in addresses { tale.open(address) }
  tale
}

test "opening a sentence puts its three parts in its place, and folding takes them out" (
  seed: Int,
  addresses: List<Address>,
  pick: u16,
) {
  var tale = opened(seed, addresses)
  before = tale.sentences()
  at = Int(pick) % before.size
  (first, second, third) = before[at].parts()

  tale.open(before[at].address)
  expect tale.sentences() == before[..at] + [first, second, third] + before[at + 1..]

  tale.open(second.address + [:third, :first])
  tale.fold(before[at].address)
  expect tale.sentences() == before
}

test "the order of opening makes no difference" (seed: Int, addresses: List<Address>) {
  expect opened(seed, addresses).sentences() == opened(seed, addresses.reversed()).sentences()
}
