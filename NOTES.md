# Notes

## Open questions
- **May a filer lie?** The spec names one lying server, so filers are taken to be honest. A filer
  who signed two positions for one filing could be entered at both.
- **What happens to a filing that misses its window?** The spec doesn't say. Its filer waits for
  that window's agreed page. If the filing isn't on it, the filer starts again with new timestamps,
  and so loses its earlier priority.
- **Which is the median of an even number of timestamps?** The earlier of the middle two, so that a
  filing's time is always one that a server gave.

## Rules that must always hold
1. My filing's time lies between two times that honest servers gave it.
2. Once a quorum has acknowledged my filing, it's in its window, at the time they acknowledged.
3. No server, not even the leader, can move my filing to a position that I didn't sign.
4. A closed window never changes, and every honest server has the same page for it.
5. The register is in order of time, and equal times are in order of filing number.
6. One lying server can't keep my filing out of the register, or get it entered twice.
