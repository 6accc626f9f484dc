// A fact about lists that the count of a round relies on.
part of voting

proof fn filters_agree(
  counts: [Elimination],
  codes: [Code],
  by_count: fn(Elimination) -> Bool,
  by_code: fn(Code) -> Bool,
) {
  require counts.size == codes.size
  require every i, count in counts {
    count.code == codes[i] and by_count(count) == by_code(codes[i])
  }

  claim counts.filter(by_count).map(count => count.code) == codes.filter(by_code)
}
