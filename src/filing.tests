test "a time is read with or without a subject" {
  expect Filing.parse(each("7", "+7", "007")) == Filing { sent_at: 7 }
  expect Filing.parse("1000000000000") == Filing { sent_at: 1_000_000_000_000 }
  name = each("a", "-", "9", "mark-2", "abcdefghijklmnopqrst", "uvwxyz0123456789")
  expect Filing.parse("0:{name}") is Filing { sent_at: 0, subject: some(subject), cheat: none }
    and subject == name
}

fn expect_refused(bad: Str, mistake: Mistake) {
  expect Filing.parse(bad) fails BadArgument { argument: bad, mistake }
}

test "a subject is 1 to 20 of a-z, 0-9 and -" {
  name = each("", "abcdefghijklmnopqrstu", "Lot", "a b", "a_b", "a.b", "é", "`", "\{", "/")
  expect_refused("5:{name}", :bad_subject)
}

test "a time has the same limits with a subject as without" {
  suffix = each("", ":a")
  expect_refused(each("", "1x", "1.5") + suffix, :time_malformed)
  expect_refused(each("-1", "1000000000001", "9".repeat(30)) + suffix, :time_out_of_range)
}

test "a cheat comes last, after a subject" {
  cheat = each(Cheat.all)
  expect Filing.parse("5:a:{cheat.name}") == Filing { sent_at: 5, subject: "a", cheat }
  expect Filing.parse("5:shop") == Filing { sent_at: 5, subject: "shop" }
  expect_refused("5::{cheat.name}", :bad_subject)
  expect_refused("5:a:" + each("", "bribe", "Shop", "shop:", "shop:shop"), :bad_cheat)
}
