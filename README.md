# Fair Filing Times

A simulated network of notary servers. Each filing's priority is fixed by a median of independent
timestamps before consensus begins, so a dishonest leader can't move it in the queue. The simulator
skews the clocks, delays and loses messages, and has one server lie. It then prints the register,
with the evidence for each position. Filings can compete for a subject, and their filers can cheat
or be far away.

## Running it

    stet build
    tmp/main 120 100 700 --lie backdate

That sends filings 1, 2 and 3 at those times, in milliseconds, and prints:

    Servers  4, of which 3 make a quorum
    Clocks   S1 +28, S2 +21, S3 +23, S4 +16 ms
    Windows  500 ms long, closed 130 ms after they end
    Network  up to 30 ms of delay, 0% loss, seed 1
    Liar     S1 stamps filings a minute early (3 messages changed or withheld)

    Window 0, 0 to 499 ms: agreed by S2 S3 S4 in round 1, led by S1
      #  filing  sent  attempt  time  stamps [median]            acknowledged by
      1  F2       100        1   141  S2=124 [S4=141] S3=148     S1 S2 S3
      2  F1       120        1   143  S1=-59845 [S2=143] S4=145  S1 S2 S4

    Window 1, 500 to 999 ms: agreed by S2 S3 S4 in round 1, led by S2
      #  filing  sent  attempt  time  stamps [median]         acknowledged by
      3  F3       700        1   730  S2=722 [S3=730] S4=743  S1 S2 S4

    Audit
      yes  Every time lies between times that honest servers gave
      yes  Every filing is where its filer asked
      yes  Every filing that a quorum acknowledged is in its window
      yes  Every honest server has the same page for each closed window
      yes  The register goes by time, and then by filing number
      yes  No filing is entered twice
      yes  Every filing was settled before the run ended

Some more to try:

    tmp/main                                  # ten filings, and a liar with every trick
    tmp/main --lie reorder                    # a leader tries to reverse the queue, and is replaced
    tmp/main 10 10 10 --skew 0 --delay 1      # equal times go by filing number
    tmp/main --window 100 --grace 0 --seed 3  # late filings have to try again
    tmp/main --servers 7 --loss 30 --seed 2   # a larger network that loses messages
    tmp/main --help

`--servers` may be from 4 to 300, and `--filings` at most 1000000.

It exits with 0 if all is well, 1 if it gave up waiting for a filing, 2 for a wrong option, 3 if
output was lost (or 101 if that was the help), 4 if the audit found a broken rule, and 102 if it ran
out of memory.

A run within those limits can still take minutes and gigabytes. Its cost grows with:

- **Windows and filings.** Each takes time and memory. Empty windows count, so one filing sent after
  a day makes 172,801 of them. A million filings take about a minute and 2 GB.
- **Servers,** which multiply all the rest. Twice as many take four to ten times as long, and up to
  four times the memory. 300 take about 20 s for ten filings.
- **Waiting, divided by `--delay`.** Each filer or server that lacks an answer asks every server
  again once in each round trip. Servers wait out the `--skew`, and a `swap` waits for its window to
  close. With heavy loss or too little grace they may all wait until `--patience` runs out, which by
  default is over 20 windows.
- **Distance, divided by `--delay`,** for each far filer. It asks again all the while, and those
  messages take memory for as long as they're on their way.

## Subjects and cheats

Each TIME may also be `TIME:SUBJECT` or `TIME:SUBJECT:CHEAT`. A subject is 1 to 20 of a–z, 0–9 and
`-`. Filings with the same subject are rivals, and it goes to the first of them in the register. The
awards are printed before the audit, or by themselves with `--awards`:

    tmp/main 100:a 105:a:shop 100:b 141:b 300:c --delay 1 --lie favor --awards

    Awards
      a: F2 at 122, disputable, against F1
      b: F3 at 124, clear, against F4
      c: F5 at 324, unopposed

A win is `clear` if every rival's counting entry is its first attempt, and at least `--skew` plus
`--delay` later than the winner's, plus however much farther away that rival is. Any other win over
a rival is `disputable`. Above, F2 was sent after F1 and still took `a`, because the clocks differ
by more than the 5 ms between them. A clear winner was really sent first.

With `--loss` above 0, a win that would be clear is `presumed` instead. **A presumed winner may have
been sent later,** since a rival's request may have been lost and sent again, and the times can't
show that. A subject that has no entry when the run gives up is `not awarded`.

Any number of filers may cheat:

- `shop` waits until it has every server's stamp, or has a quorum and would ask again. It signs the
  earliest quorum of them. A far one doesn't settle for a quorum until its whole round trip is over,
  so with no loss it has every honest server's stamp to choose from.
- `double` files honestly, and once more as soon as its place is final. Only the earlier place
  counts, and the other's row has `-` for its number. Equal times make one row.
- `swap` gets stamps for no subject, and signs a position that puts them to its subject. No honest
  server accepts that, so it starts again honestly once that window is decided.

With `--lie favor`, the liar stamps cheats a minute early and others a minute late.

## Far filers

`--far F:MS` makes every message to or from the filer of filing F take MS milliseconds longer, from
0 to 10000. Join several pairs with commas, as in `--far 5:40,2:150`. An argument of digits, a colon
and digits straight after the pairs, as in `--far 1:5 2:50`, is taken for a missing comma, and exits
with 2. Anywhere else it's a filing. The pairs are listed in a `Far` line after `Network`.

Distance costs a filing that much of its priority:

    tmp/main 100:a 120:a --far 1:100 --delay 1 --lie honest --awards

    Awards
      a: F2 at 144, disputable, against F1

F1 was sent first, and is entered at 224. Its distance explains that gap, so the win isn't clear.

The default grace and patience don't allow for distance. A far filer may miss its window and start
again, and one that's too far may never get in. With no loss, adding twice its distance to the
default grace keeps an honest filer or a `shop` from being late. If a run gives up, it names the
farthest filing that's still unsettled, or of equals the lowest number, and suggests that grace:

    tmp/main 100:a 5000:a --far 1:350

    fair-filing: gave up waiting; F1 is 350 ms away, so try --grace 830

If that filing isn't far, or the run already had that much grace, it gives only general advice.

## How it works

Of n servers, f = (n - 1) / 3 may lie, and n - f make a quorum.

1. A filer asks every server for a timestamp, takes the median of the first quorum to answer, and
   signs that position (`filer`, `position`).
2. Each server locks the position and acknowledges it, unless it has closed that time's window. A
   quorum's acknowledgments are the filer's receipt.
3. A server closes a window when its clock passes the end plus a grace period, and reports what it
   has locked (`server`).
4. A leader proposes a quorum of those reports, and the window's page is everything in them. Any
   such quorum includes an honest signer of each receipt (`ballot`, `page`).
5. The servers vote twice, as in PBFT, and the page goes in the `register`. If the leader cheats or
   stalls, the next one takes over (`agreement`).
6. Each filing's first entry gets a number, and each subject a winner (`queue`, `award`).

Those names are modules in src/. `clerk` has the rules for what a server may sign about a window,
`safety` proves what follows for that window, `guarantees` for the registers, and `contests` for the
awards. The simulator is `simulation`, `network`, `distance`, `liar`, `owner` (the cheats), `audit`
and `signing`.

## What's proved, and what's tested

**Proved of every honest server's register,** for four or more servers of which fewer than a third
lie, whatever the liars sign and whatever the clocks and the network do:

- A filing's time lies between two that honest servers gave that attempt for that subject, and
  inside its page's window. The filing's own filer signed it. This holds for cheats and far filers
  too.
- A filing that a quorum acknowledged is on its window's page, at that time, once the register has
  that page. So is one whose filer took its place as final with no receipt.
- Any two registers that have a page for a window have the same one.
- The whole register is in order of time, and equal times are in order of filing number.
- An honest filer's filing is never entered twice. It can only be under its own subject, and at the
  place that its filer is asking for, or has taken as final.

**Proved of the queue and the awards,** on the same terms, and whatever any filer signs:

- A filing has one number at most, which is for its first entry in the register.
- A subject goes to the first numbered entry for it, and to no other. Every honest server that has
  got as far has the same winner, and a subject never changes hands as a register grows.
- A clear winner was sent before every rival, whatever the options, provided that honest servers'
  stamps are on time. A stamp is on time if it's later than when the filing was sent plus its
  filer's distance. For a first attempt with no loss, it may be later by at most the skew plus the
  delay. That stamps are on time is only tested.

**Where those proofs stop.** They assume that signatures can't be forged: whatever bears an honest
party's signature is something that it remembers signing. There's no real cryptography. The compiler
keeps any other module from building a signature, and lets only the simulator hand out keys. What's
said of a filer's own place assumes that this filer is honest, though the others may lie. None of
them says that a register ever grows.

**Proved of each honest server and filer,** whatever it's sent. A clerk is the part of a server that
signs for one window.

- A server remembers every stamp, acknowledgment, report and vote that it sends, and keeps one clerk
  for each window. A filer remembers every position that it sends. What a server passes on inside a
  proposal or a decision is only tested.
- A server never changes or removes a page that's in its register.
- A stamp is what the server's clock read when the filer's own request first reached it.
- A clerk acknowledges every valid position while its window is open, and votes for the first valid
  proposal and the first certificate of its current round. A register keeps the first decision of
  each window. Passing messages on to the clerk and the register is only tested.
- A filer gives up a position only when a quorum has decided that window without it, and always
  starts again once it's shown that. A place that it takes as final never changes.
- Handling a message never crashes a server, or a filer whose count of attempts fits in 64 bits.
  That a server also survives its heartbeats afterward is only tested.
- No message makes a server start on a window unless its clock, its register or a quorum's stamps
  have reached that window.
- For each window, a server keeps at most one lock for each place. From each server it keeps at most
  one report, and two votes a round, up to one round ahead of its own. That a liar can't push it
  into later rounds is only tested. Nothing limits the size of a message, or how many stamps and
  places a filer can make it keep.

**Proved of the simulated network:** the travel time that it picks for a message between a filer and
a server is from 1 ms to `--delay`, plus that filer's distance. Between servers it's at most
`--delay`. That the message then arrives at that time, unless it's lost, is only tested.

**Proved of the command:** a run exits with 0 only if the audit found no broken rule. That leaves
out the audit's last line, "Every filing was settled before the run ended". That a run which gave up
exits with 1 is only tested. No run has more than 300 servers, or more than 1000000 random filings.

**Only tested:**

- That windows do get decided and filings do get in, with one liar. The tests add lost messages, too
  little grace, and a liar that sends random messages.
- How a filer gathers its stamps and acknowledgments, and when a server closes a window, sends again
  or gives up on a leader.
- That every subject and every rival is listed, and that a win which meets the rule is called clear,
  or presumed.
- That the three cheats and `favor` do as described, and that cheats get in too.
- That each filer gets the distance that `--far` gave it, and any other gets 0. The proofs about
  clear wins and the network take that on trust.
- That a far filer asks as often as any other, and loses no more messages. With no loss, that the
  grace above keeps an honest filer or a `shop` from being late, and that a far `shop` has every
  honest server's stamp.
- The rest of the simulator, which has to follow the options, and give each key to one party and
  each server its own clock. It may skip only idle heartbeats, and the unanswered repeats of a
  `swap` that would arrive over 1,000 round trips before its window closes.
- The audit, the printout, and the advice of a run that gives up.

**Checked at run time:** every run is audited against the messages that were really sent.
