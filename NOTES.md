# Notes

## Rules that must always hold
Filers may lie. "My filing" is an honest filer's, and those rules hold whatever the others do.

1. Every filing's time lies between two times that honest servers gave it, in the attempt that got
   it entered and for the subject that it's entered under. That goes for cheats and far filers too.
2. Once a quorum has acknowledged my filing, it's in its window, at the time they acknowledged,
   however far away I am.
3. No server, not even the leader, can move my filing to a position that I didn't sign.
4. A closed window never changes, and every honest server has the same page for it.
5. The register is in order of time, and equal times are in order of filing number.
6. One lying server can't keep my filing out, so long as the grace covers the clocks' skew and the
   network's delay, counting my distance each way and the time to send lost messages again. With no
   loss, that's the default grace plus twice the distance, and then no honest filer or `shop` even
   misses its window.
7. No message from a lying server can crash an honest server or a filer, and it can't make one keep
   more and more messages.
8. My filing is never entered twice, and no filing gets two numbers in the queue, even if its filer
   cheats and the liar helps.
9. A subject goes to one filing at most, the same at every honest server, and never changes hands.
10. A winner that's called clear was really sent before every rival, whatever the options.
11. Distance slows only that filer's own messages, and never those of other filers or between
    servers.

## Other rules
- Random filings are numbered in the order that they're sent.
- A clock's lead over the true time is fixed for the whole run.
- A server that's asked twice for the same attempt's stamp, for the same subject, gives the same
  time.
- The median of an even number of stamps is the earlier of the middle two.
- The default grace doesn't allow for loss, so with `--loss` a liar can make a filing late just by
  not answering.
- A filing that reached too few servers for a receipt may still be on its page.
- Servers look at their clocks once in each round trip, so a window may close that much late. A
  server also closes it early if more servers than could be lying have already done so, provided
  that the window has begun by its own clock or is next in its register.
- A server sends its messages again only for its register's next window, and for those that a quorum
  has got to.
- Empty windows are agreed on and printed too, so the register has no gaps.
- A `shop` shops at every attempt. Of two stamps with the same time, it prefers the one that came
  first.
- A far `shop` that lacks a server's stamp doesn't sign until 2 × (delay + distance) + 1 ms after
  the attempt began, and goes on asking until then. If it has no quorum by that time, it carries on
  as a near one does.
- A `double`'s second filing starts again if it misses its window, and the `double` isn't settled
  until both of its places are.
- When a `double`'s two times are equal, its one row may be either attempt. If it's the second, a
  win over that filer is disputable.
- `--lie favor` favors a cheat at every attempt, even one that the cheat makes honestly.
- A rival that's nearer than the winner takes nothing off the margin for a clear win, and nor do
  clocks that happen to be closer than `--skew`.
- `--far` may be given more than once, and then all of its pairs count. A pair with 0 ms is still
  listed in the `Far` line.
- A pair that follows `--far`'s after a space is reported ahead of any other mistake in the command.
  Of several bad pairs, the first is the one that's quoted.
- The default patience is 20 × (window + grace + skew + 100 × delay).
