test "each span of worthwhile fees is named" {
  spans = [Span { low: 0, high: 9_99 }, Span { low: 40_01, high: 124_99 }]
  expect worthwhile_fees(spans, true)
    == "It's the best first step at any fee up to $9.99, or at any fee from $40.01 to $124.99."
  expect worthwhile_fees(spans, false)
    == "It would be the best first step at $9.99 or less, or at any fee from $40.01 to $124.99."
}
