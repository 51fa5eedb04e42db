# Notes

## Rules that must always hold
Filers may lie. "My filing" is an honest filer's, and those rules hold whatever the others do.

1. Every filing's time lies between two times that honest servers gave it, in the attempt that got
   it entered and for the subject that it's entered under. That goes for cheats and far
   filers too.
2. Once a quorum has acknowledged my filing, it's in its window, at the time they acknowledged,
   however far away I am.
3. No server, not even the leader, can move my filing to a position that I didn't sign.
4. A closed window never changes, and every honest server has the same page for it.
5. The register is in order of time, and equal times are in order of filing number.
6. My filing is never entered twice. One lying server can't keep it out, so long as the grace period
   covers the clocks' skew and the network's delay, counting my distance each way and the time to
   send lost messages again.
7. No message from a lying server can crash an honest server or a filer, and it can't make one
   keep more and more messages.
8. No filing gets two numbers in the queue, even if its filer cheats and the liar helps.
9. A subject goes to one filing at most, the same at every honest server, and never changes hands.
10. A winner that's called clear was really sent before every rival, whatever the options.
11. Distance slows only that filer's own messages, and never those of other filers or between
    servers.
12. With no loss, and the default grace plus twice its distance, no honest filer or `shop` misses
    its window.

## Other rules
- Random filings are numbered in the order that they're sent.
- Each clock runs ahead of the true time by a fixed amount, from 0 to `--skew`. The "sent" column is
  in true time, and is for the first attempt.
- A server that's asked twice for the same attempt's stamp, for the same subject, gives the same
  time.
- The median of an even number of stamps is the earlier of the middle two.
- A filer that misses its window waits for that window's agreed page. If the filing isn't on it, the
  filer starts again with new stamps, and so loses its priority. The default grace allows for no
  loss, so with `--loss` a liar can make a filing late just by not answering.
- A message has no largest size.
- A `shop` filer shops at every attempt. Of two stamps with the same time, it prefers the one that
  came first.
- A far `shop` that lacks a server's stamp doesn't sign until 2 × (delay + distance) + 1 ms after
  the attempt began, and goes on asking until then. If it has no quorum by that time, it carries on
  as a near one does.
- A `double` filer's second filing starts again if it misses its window, as any other does.
- When a `double` filer's two times are equal, its one row may be either attempt. If it's the
  second, a win over that filer is disputable.
- A filer may ask for any number of stamps, and servers remember each one.
- `--lie favor` favors a cheat at every attempt, even one that the cheat makes honestly.
- The skew and delay that make a win clear are `--skew` and `--delay`, however close the clocks
  happen to be. A rival that's farther than the winner adds the difference to that margin, and one
  that's nearer takes nothing off.
- A far filer asks again as often as any other, and its messages are no likelier to be lost. The
  default grace and patience don't allow for distance, so it may be late, or never get in.
- `--far` may be given more than once, and then all of its pairs count. Of several bad pairs, the
  first is the one that's quoted. A pair with 0 ms is still listed in the `Far` line.
- A pair that follows `--far`'s after a space is reported ahead of any other mistake in the command.
- A filing that reached too few servers for a receipt may still be on its page. It's then shown with
  "no receipt", as is one whose acknowledgments were lost.
- Servers look at their clocks once in each round trip, so a window may close that much late. A
  server also closes it early if more servers than could be lying have already done so, provided
  that the window has begun by its own clock or is next in its register.
- A server sends its messages again only for its register's next window, and for those that a
  quorum has got to.
- Empty windows are agreed on and printed too, so the register has no gaps.
- A filing is unsettled until its filer knows its place, or both of them for a `double`, and every
  honest register has it, even if it has a receipt.
- A run ends when every filing is settled. It gives up `--patience` after the last filing is sent,
  which by default is 20 × (window + grace + skew + 100 × delay). Heavy loss or too little grace can
  cause that. What was agreed so far is still printed, with the awards that follow from it.
