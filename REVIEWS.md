# Reviews

## 2027-01-08, at 678fb9c

Two small bugs. No run broke a rule of SPEC.md, or one that NOTES.md says must always hold.

### Tried
- 20,000 random commands, with 4 to 10 servers, every lie and cheat, far filers, ties, up to 40%
  loss and too little grace. A separate script checked the printed stamps, medians, order, numbers,
  receipts and awards, and found nothing wrong.
- 5,088 filings sent just before a window's end, with a silent liar and the grace that README.md
  advises. No honest filer was late, but 7 shops were (bug 2).
- Malformed and extreme times, subjects, `--far` pairs and options, and README.md's examples.
- Large runs: 200,000 filings took 6 s, and about 100,000 windows took 2 s.

### Bugs
1. **Some runs take minutes, though they're none of the four slow kinds that README.md lists.**
   - `tmp/main --loss 100 --window 86400000 --delay 5` has ten filings, four servers and about 20
     windows of a day each. It should give up in seconds, since no message arrives and there's no
     window to print. It took 302 s to do so. With `--loss 99` it finishes in 0.1 s.
   - `tmp/main --servers 100 --filings 10000` took 222 s and 2.3 GB for four windows. README.md
     warns only of "several hundred servers", and of gigabytes only for far filers. 100 servers with
     ten filings take 0.3 s, and 31 servers with 10,000 take 4 s.
2. **A far `shop` can be late with the grace that README.md says is enough.**

       tmp/main 1396:a:shop 1600:a --far 1:100 --skew 0 --delay 5 --grace 215 --lie silent

   README.md says of a far filer, "With no loss, adding twice its distance to the default grace
   keeps it from being late", and makes no exception for cheats. That's 15 + 200 here, so F1 should
   be in window 2 and win `a`, as it does without `:shop`. It missed that window, was entered at
   1935 on its second attempt, and lost: `a: F2 at 1603, disputable, against F1`.

### For the owner to decide
README.md or NOTES.md names each of these gaps, and they look deliberate, but each can hurt an
honest filer.

- **With loss, a later filing can win and be called clear.** `100:a 110:a --loss 20 --seed 59` gives
  `a: F2 at 136, clear, against F1`. With `--awards`, nothing printed says that messages were lost.
- **With loss, the liar can cost a filer its subject just by not answering.**
  `400:a 600:a --loss 10 --lie silent --seed 57` gives `a` to F2, which was sent 200 ms later. That
  happened for 8 seeds of 1,000, and for none with `--lie honest`.
- **By default, a filer 350 ms away doesn't get in.** It didn't for any of 100 seeds, and at 250 ms
  it did for all. `100:a 5000:a --far 1:350` gives `a` to F2 and exits with 1. The message first
  suggests more `--patience`, which doesn't help, and doesn't mention distance.
- **A cheat can turn a clear win into a disputable one.** `100:a 9000:a:swap` is disputable, though
  F2 was sent nine seconds later. So is `100:a 300:a:double --delay 1 --seed 13`, as are 135 seeds
  of 1,000. Both are clear without the cheat.
- **A run that gives up can hide a filing that's sure to be entered.** `100:a --patience 200` ends
  before the first window closes, and prints `a: not awarded`. Receipts for undecided windows aren't
  shown, so it looks the same as a filing that reached no server.
- **Whether distance counts in a clear win** is still open in NOTES.md.
  `100:a 120:a --far 1:100 --delay 1 --lie honest` is disputable. Without the distance, F2's win
  would be clear, though F1 was sent first.

The unlimited size of a message and number of stamps weren't tried, since no lie or cheat of the
command uses them.
