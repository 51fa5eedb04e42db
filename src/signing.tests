test "a tally counts each signer once, and only for what they signed" {
  first = issue_key(:server(1))
  second = issue_key(:server(2))
  var tally = Tally<Int>()
  expect tally.add(first.sign(7)).signers == [:server(1)]
  expect tally.add(first.sign(7)).signers == [:server(1)]
  expect tally.add(second.sign(8)) == Cosigned { signers: [:server(2)], statement: 8 }
  expect tally.add(second.sign(7)) == Cosigned { signers: [:server(1), :server(2)], statement: 7 }
}
