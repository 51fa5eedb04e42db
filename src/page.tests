import ./fixtures { four, position_at, server_key }

fn Page.places(self) -> List<(Int, Int)> {
  @positions.map(position => (position.statement.time, position.statement.request.filing))
}

test "a page goes by time and then by filing number, without repeats" {
  page = Page.of([position_at(50, 10), position_at(50, 2), position_at(9, 30), position_at(50, 10)])
  expect page.places() == [(9, 30), (50, 2), (50, 10)]
  expect page.has(Place { time: 50, filing: 2 })
  expect not page.has(Place { time: 9, filing: 2 })
}

test "a page is valid only for the window that has all its times" {
  expect Page.of([]).is_valid(four, 0)
  expect Page.of([position_at(100, 1), position_at(199, 2)]).is_valid(four, 1)
  expect not Page.of([position_at(99, 1), position_at(100, 2)]).is_valid(four, each(0, 1))
}

test "one position that its filer didn't sign spoils the page" {
  moved = server_key(1).sign(position_at(5, 2).statement)
  expect not Page.of([position_at(1, 1), moved]).is_valid(four, 0)
}
