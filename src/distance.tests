import ./fixtures { far }

test "pairs are read from one list or several, in any order" {
  lists: List<Text> = each(["5:40,2:10000,1:0"], ["1:0", "02:+10000,5:40"])
  expect Distances.parse(lists, filings: 5) == far([(1, 0), (2, 10_000), (5, 40)])
  expect Distances.parse([], filings: 0) == Distances {}
}

fn expect_refused(bad: Str, mistake: Mistake) {
  expect Distances.parse(["2:5,{bad},junk"], filings: 3) fails BadArgument {
    argument: bad,
    mistake,
  }
}

test "a pair is two integers with a colon between them" {
  expect_refused(
    each("", "1", "1:", ":5", "1:5:6", "F1:5", "1:5ms", "1:1.5", " 1:5"),
    :pair_malformed,
  )
}

test "a distance is 0 to 10000" {
  expect_refused(each("1:-1", "1:10001", "1:{"9".repeat(30)}"), :distance_out_of_range)
}

test "a pair names a filing of the run" {
  expect_refused(each("0:5", "-1:5", "4:5", "{"9".repeat(30)}:5"), :no_such_filing)
}

test "no filing has two pairs, however they're spelled" {
  expect_refused(each("2:5", "2:0", "02:9"), :repeated_filing)
  expect Distances.parse(["1:0", "1:9"], filings: 1) fails BadArgument {
    argument: "1:9",
    mistake: :repeated_filing,
  }
}
