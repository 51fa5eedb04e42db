# Reviews

## 2027-01-08, at 678fb9c

Two small bugs. No run broke a rule of SPEC.md, or one that NOTES.md says must always hold.

### Tried
- 20,000 random commands, with 4 to 10 servers, every lie and cheat, far filers, ties, up to 40%
  loss and too little grace. A separate script checked the printed stamps, medians, order, numbers,
  receipts and awards, and found nothing wrong.
- 5,088 filings sent just before a window's end, with a silent liar and the grace that README.md
  advises. No honest filer was late, but 7 shops were (bug 2).
- Malformed and extreme times, subjects, `--far` pairs and options, and README.md's examples.
- Large runs: 200,000 filings took 6 s, and about 100,000 windows took 2 s.

### Bugs
1. **Some runs take minutes, though they're none of the four slow kinds that README.md lists.**
   - `tmp/main --loss 100 --window 86400000 --delay 5` has ten filings, four servers and about 20
     windows of a day each. It should give up in seconds, since no message arrives and there's no
     window to print. It took 302 s to do so. With `--loss 99` it finishes in 0.1 s.
   - `tmp/main --servers 100 --filings 10000` took 222 s and 2.3 GB for four windows. README.md
     warns only of "several hundred servers", and of gigabytes only for far filers. 100 servers with
     ten filings take 0.3 s, and 31 servers with 10,000 take 4 s.
2. **A far `shop` can be late with the grace that README.md says is enough.**

       tmp/main 1396:a:shop 1600:a --far 1:100 --skew 0 --delay 5 --grace 215 --lie silent

   README.md says of a far filer, "With no loss, adding twice its distance to the default grace
   keeps it from being late", and makes no exception for cheats. That's 15 + 200 here, so F1 should
   be in window 2 and win `a`, as it does without `:shop`. It missed that window, was entered at
   1935 on its second attempt, and lost: `a: F2 at 1603, disputable, against F1`.

### For the owner to decide
README.md or NOTES.md names each of these gaps, and they look deliberate, but each can hurt an
honest filer.

- **With loss, a later filing can win and be called clear.** `100:a 110:a --loss 20 --seed 59` gives
  `a: F2 at 136, clear, against F1`. With `--awards`, nothing printed says that messages were lost.
- **With loss, the liar can cost a filer its subject just by not answering.**
  `400:a 600:a --loss 10 --lie silent --seed 57` gives `a` to F2, which was sent 200 ms later. That
  happened for 8 seeds of 1,000, and for none with `--lie honest`.
- **By default, a filer 350 ms away doesn't get in.** It didn't for any of 100 seeds, and at 250 ms
  it did for all. `100:a 5000:a --far 1:350` gives `a` to F2 and exits with 1. The message first
  suggests more `--patience`, which doesn't help, and doesn't mention distance.
- **A cheat can turn a clear win into a disputable one.** `100:a 9000:a:swap` is disputable, though
  F2 was sent nine seconds later. So is `100:a 300:a:double --delay 1 --seed 13`, as are 135 seeds
  of 1,000. Both are clear without the cheat.
- **A run that gives up can hide a filing that's sure to be entered.** `100:a --patience 200` ends
  before the first window closes, and prints `a: not awarded`. Receipts for undecided windows aren't
  shown, so it looks the same as a filing that reached no server.
- **Whether distance counts in a clear win** is still open in NOTES.md.
  `100:a 120:a --far 1:100 --delay 1 --lie honest` is disputable. Without the distance, F2's win
  would be clear, though F1 was sent first.

The unlimited size of a message and number of stamps weren't tried, since no lie or cheat of the
command uses them.

## 2027-01-09, at 6541071

No wrong register or award. Two small bugs, the first of which adds to bug 1 above. The code hasn't
changed since that review, so its findings still stand. This one didn't check what's called proved.

### Tried
- 12,000 random commands with up to 22 servers, up to 85% loss, windows from 1 ms, and times and
  options scaled up as far as 10^12. None panicked. With no loss and the default grace, none gave
  up, no honest filer was late or had no receipt, and no window needed a third round.
- Each of those, but for two that were slow, was compared with four other runs, and all agreed:
  - The program as it was before `--far` (efa1b9f) printed the same.
  - A distance of 0 for every filer added only the `Far` line.
  - `--awards` gave the same awards and exit code.
  - If it finished, less `--patience` gave the start of the same register, and no other winner.
- 3,000 runs with 45% to 75% loss, a filer up to 3 s away and 30 s of spare grace. All finished,
  with every honest filer in at its first attempt.
- 3,000 pairs of runs at `--delay 1`, with and without one far filer. Other filers' rows differed in
  only six. In the four that I read, a `swap` started again a few ms apart under a lying leader.
- Repeated options, arguments that aren't text, a full or closed output, and about 50 runs that
  combine large options.

### Bugs
1. **More runs take minutes, or gigabytes, where README.md doesn't warn of it.** None of these loses
   a message. The times are with up to four runs at once, on four cores.
   - `tmp/main --filings 10000 --far $(seq -s, -f %g:400 10000)` took 151 s to give up. README.md
     warns only of filers "many seconds away", and these are 400 ms away. With `--grace 930` they
     all get in, in 2 s.
   - `tmp/main 86400000 --servers 31`, which is one filing sent after a day, took 165 s and 2.7 GB.
     That's 172,801 windows, and README.md warns only of millions.
   - `tmp/main --skew 86400000 --window 86400000 --delay 1 --servers 31` took 134 s for ten filings
     and one window. With `--delay 30` it takes 8 s.
   - `tmp/main $(seq -f %g:a:swap 10000) --window 60000 --servers 10` took 48 s for two windows.
     Without `:swap` it takes 0.6 s.
   - `tmp/main 2592000000`, which is one filing sent after 30 days, took 3.9 GB. README.md says that
     millions of windows take minutes, but warns of gigabytes only for far filers.
2. **Lost help exits with 101.** `tmp/main --help > /dev/full` should exit with 3, which README.md
   gives for lost output, as `tmp/main > /dev/full` does. It does say that it couldn't write.

### For the owner to decide
- **The same seed with and without `--far` isn't a fair comparison,** though that's the obvious way
  to see what distance costs. One filer's distance changes which random delays the others get.
  `100:a 110:a 50 --lie honest --seed 9` gives `a: F2 at 116`. Add `--far 3:100`, for a filing that
  has no subject, and it's `a: F1 at 130`. The winner changed for 290 seeds of 1,000. On average
  nobody else is slowed (F1 won 818 without it and 820 with it), so I don't count it against rule
  11. Neither README.md nor NOTES.md mentions it.
- **A space for a comma in `--far` adds a filing, without warning.** In
  `100:a 120:a --far 1:5 2:50 --awards`, `2:50` is a filing at 2 ms for the subject `50`, and F2
  isn't far. It prints `50: F3 at 50, unopposed`, and exits with 0. Both readings follow the tickets.
- **`--span` is ignored when times are given,** as in `100 --span 5`, though `--filings` is refused.
- **A count too large for memory exits with 102,** which README.md doesn't list. Both
  `--filings 4294967295` and `--servers 9223372036854775807` stop at once, and say why.
