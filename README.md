# Fair Filing Times

A simulated network of notary servers. Each filing's priority is fixed by a median of independent
timestamps before consensus begins, so a dishonest leader can't move it in the queue. The simulator
skews the clocks, delays and loses messages, and has one server lie. It then prints the register,
with the evidence for each position.

## Running it

    stet build
    tmp/main 120 100 700 --lie backdate

That sends filings 1, 2 and 3 at those times, in milliseconds, and prints:

    Servers  4, of which 3 make a quorum
    Clocks   S1 +28, S2 +21, S3 +23, S4 +16 ms
    Windows  500 ms long, closed 130 ms after they end
    Network  up to 30 ms of delay, 0% loss, seed 1
    Liar     S1 stamps filings a minute early (3 messages changed or withheld)

    Window 0, 0 to 499 ms: agreed by S2 S3 S4 in round 1, led by S1
      #  filing  sent  attempt  time  stamps [median]            acknowledged by
      1  F2       100        1   141  S2=124 [S4=141] S3=148     S1 S2 S3
      2  F1       120        1   143  S1=-59845 [S2=143] S4=145  S1 S2 S4

    Window 1, 500 to 999 ms: agreed by S2 S3 S4 in round 1, led by S2
      #  filing  sent  attempt  time  stamps [median]         acknowledged by
      3  F3       700        1   730  S2=722 [S3=730] S4=743  S1 S2 S4

    Audit
      yes  Every time lies between times that honest servers gave
      yes  Every filing is where its filer asked
      yes  Every filing that a quorum acknowledged is in its window
      yes  Every honest server has the same page for each closed window
      yes  The register goes by time, and then by filing number
      yes  No filing is entered twice
      yes  Every filing was settled before the run ended

Some more to try:

    tmp/main                                  # ten filings, and a liar with every trick
    tmp/main --lie reorder                    # a leader tries to reverse the queue, and is replaced
    tmp/main 10 10 10 --skew 0 --delay 1      # equal times go by filing number
    tmp/main --window 100 --grace 0 --seed 3  # late filings have to try again
    tmp/main --servers 7 --loss 30 --seed 2   # a larger network that loses messages
    tmp/main --help

It exits with 0 if all is well, 1 if it gave up waiting for a filing, 2 for a wrong option, 3 if
output was lost, and 4 if the audit found a broken rule.

## How it works

Of n servers, f = (n - 1) / 3 may lie, and n - f make a quorum.

1. A filer asks every server for a timestamp, takes the median of the first quorum to answer, and
   signs that position (`filer`, `position`).
2. Each server locks the position and acknowledges it, unless it has closed that time's window. A
   quorum's acknowledgments are the filer's receipt.
3. A server closes a window when its clock passes the end plus a grace period, and reports what it
   has locked (`server`).
4. A leader proposes a quorum of those reports, and the window's page is everything in them. Any
   such quorum includes an honest signer of each receipt (`ballot`, `page`).
5. The servers vote twice, as in PBFT, and the page goes in the `register`. If the leader cheats or
   stalls, the next one takes over (`agreement`).

Those names are modules in src/. `clerk` has the rules for what a server may sign about a window,
and `safety` proves what follows from them. The simulator is `simulation`, `network`, `liar`,
`audit` and `signing`.

## What's proved, and what's tested

**Proved,** for four or more servers of which fewer than a third lie, whatever the liars sign and
whatever the clocks and the network do:

- A time on a decided page lies between two that honest servers gave that filing, and inside that
  page's window. The filing's own filer signed it.
- A filing that a quorum acknowledged is on any page that's decided for its window, at that time.
- Any two decisions of a window have the same page, and a server never changes or removes a page
  that's in its register.
- A page is in order of time, and equal times are in order of filing number.

The first three assume that signatures can't be forged, and that an honest server uses just one
clerk for each window. There's no real cryptography. The compiler keeps any other module from
building a signature, and lets only the simulator hand out keys.

**Only tested:** that a server keeps to one clerk for each window; that windows do get decided and
filings do get in, once each; the filer's rules; and the simulator and its printout. Every run is
also audited against the messages that were really sent.
