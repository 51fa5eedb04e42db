# Notes

## Open questions
- **May a filer lie?** The spec names one lying server, so filers are taken to be honest. A filer
  who signs two positions for one filing is entered at both, and only the audit notices.
- **What happens to a filing that misses its window?** The spec doesn't say. Its filer waits for
  that window's agreed page. If the filing isn't on it, the filer starts again with new timestamps,
  and so loses its earlier priority. The default grace allows for no loss, so with `--loss` a liar
  can make a filing late just by not answering.
- **Should a message have a largest size?** There's none, so a liar can still put a page of any size
  in each vote that a server keeps. A limit would also limit the filings in a window.
- **Which is the median of an even number of timestamps?** The earlier of the middle two, so that a
  filing's time is always one that a server gave.

## Rules that must always hold
1. My filing's time lies between two times that honest servers gave it, in the attempt that got it
   entered.
2. Once a quorum has acknowledged my filing, it's in its window, at the time they acknowledged.
3. No server, not even the leader, can move my filing to a position that I didn't sign.
4. A closed window never changes, and every honest server has the same page for it.
5. The register is in order of time, and equal times are in order of filing number.
6. My filing is never entered twice. One lying server can't keep it out, so long as the grace period
   covers the clocks' skew and the network's delay, counting the time to send lost messages again.
7. No message from a lying server can crash an honest server or a filer, and it can't make one
   keep more and more messages.

## Other rules
- Random filings are numbered in the order that they're sent.
- Each clock runs ahead of the true time by a fixed amount, from 0 to `--skew`. The "sent" column is
  in true time, and is for the first attempt.
- A server that's asked twice for the same attempt's stamp gives the same time.
- A filing that reached too few servers for a receipt may still be on its page. It's then shown with
  "no receipt", as is one whose acknowledgments were lost.
- Servers look at their clocks once in each round trip, so a window may close that much late. A
  server also closes it early if more servers than could be lying have already done so, provided
  that the window has begun by its own clock or is next in its register.
- A server sends its messages again only for its register's next window, and for those that a
  quorum has got to.
- Empty windows are agreed on and printed too, so the register has no gaps.
- A run ends when every filer knows its place, and every honest server's register has every filing.
  It gives up `--patience` after the last filing is sent, which by default is 20 × (window + grace +
  skew + 100 × delay). Heavy loss or too little grace can cause that, and what was agreed so far is
  still printed.
