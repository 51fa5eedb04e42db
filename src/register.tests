import ./fixtures { certificate, decision_of, four, page_with, votes_by }

test "pages go in by window, whichever is decided first" {
  var register = Register(four)
  expect register.record(decision_of(1, [101]))
  expect register.decisions.is_empty()
  expect register.decision_for(1) == decision_of(1, [101])
  expect register.record(decision_of(0, [1]))
  expect register.decisions == [decision_of(0, [1]), decision_of(1, [101])]
}

test "not even a quorum can replace a page" {
  var register = Register(four)
  window = each(0, 5)
  expect register.record(decision_of(window, [1]))
  expect not register.record(decision_of(window, []))
  expect register.decision_for(window) == decision_of(window, [1])
}

test "too few votes decide nothing, and nor do votes to prepare" {
  var register = Register(four)
  expect not register.record(votes_by([1, 2], decision_of(0, []).statement))
  expect not register.record(certificate(:prepare, 1, page_with([])))
  expect register.decision_for(0) is none
}
