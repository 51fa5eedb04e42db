# Fair Filing Times

The order in which documents reach a notary can matter to their owners, as when two people file for
the same trademark. This program simulates a network of notary servers that keeps that order fair,
even though one server lies. Each filing's time is the median of several servers' timestamps. It's
fixed before the servers agree on their register, so a dishonest leader can't move it in the queue.

The simulator skews the clocks, and delays and loses messages. It then prints the register, with the
evidence for each position. Filings can compete for a subject, and their filers can cheat or be far
away.

## How a filing gets its place

Fewer than a third of the servers may lie. A **quorum** is all the servers but the most that may
lie, so it's 3 of 4, or 5 of 7. Time is cut into **windows** of equal length, and the register has a
**page** for each.

1. The **filer**, who makes the filing, asks every server for a **stamp**, which is a signed reading
   of that server's clock. The median of the first quorum of stamps is the filing's time. The filer
   signs that time and those stamps as its **position**.
2. Each server **locks** the position and acknowledges it, unless it has closed that time's window.
   A quorum's acknowledgments are the filer's **receipt**.
3. A server closes a window a little after it ends, so that positions which are on their way can
   still arrive. That extra time is the **grace**. The server then reports what it has locked.
4. One server, the **leader**, proposes a quorum of those reports, and the window's page is
   everything in them. Any such quorum includes an honest signer of each receipt.
5. The servers vote twice, as in the PBFT protocol, and the page goes in the register. If the leader
   cheats or stalls, the next server leads another **round**.
6. A filer that was too late for a receipt waits for that window's page. If its filing isn't there,
   it makes another **attempt** with new stamps, and so loses its priority.

A filing is **settled** once its filer knows its place and every honest server's register has it. A
receipt alone doesn't settle it. A run ends when every filing is settled.

## Running it

    stet build
    tmp/main 120 100 700 --lie backdate

That sends filings 1, 2 and 3 at those times, in milliseconds, and prints:

    Servers  4, of which 3 make a quorum
    Clocks   S1 +28, S2 +21, S3 +23, S4 +16 ms
    Windows  500 ms long, closed 130 ms after they end
    Network  up to 30 ms of delay, 0% loss, seed 1
    Liar     S1 stamps filings a minute early (3 messages changed or withheld)

    Window 0, 0 to 499 ms: agreed by S2 S3 S4 in round 1, led by S1
      #  filing  sent  attempt  time  stamps [median]            acknowledged by
      1  F2       100        1   141  S2=124 [S4=141] S3=148     S1 S2 S3
      2  F1       120        1   143  S1=-59845 [S2=143] S4=145  S1 S2 S4

    Window 1, 500 to 999 ms: agreed by S2 S3 S4 in round 1, led by S2
      #  filing  sent  attempt  time  stamps [median]         acknowledged by
      3  F3       700        1   730  S2=722 [S3=730] S4=743  S1 S2 S4

    Audit
      yes  Every time lies between times that honest servers gave
      yes  Every filing is where its filer asked
      yes  Every filing that a quorum acknowledged is in its window
      yes  Every honest server has the same page for each closed window
      yes  The register goes by time, and then by filing number
      yes  No filing is entered twice
      yes  Every filing was settled before the run ended

The first lines give the setup. The servers are S1 to S4, and each one's clock is ahead of the true
time by up to `--skew`. A message takes up to `--delay`, and `--loss` is the percentage of messages
that are lost. The default grace is the skew plus three times the delay.

Each row of the register is one filing. Take the second row above:

| Column | What it says |
|-|-|
| # | The filing is number 2 in the queue. |
| filing | It's F1, the first on the command line. |
| sent | Its first attempt was sent at 120 ms, in true time. |
| attempt | It got in at its first attempt. |
| time | Its time is 143 ms, which decides its window and its place. |
| stamps [median] | Three servers stamped it. S1 lied by a minute, but the median is S2's stamp. |
| acknowledged by | S1, S2 and S4 signed its receipt. If its filer has none, this says `no receipt`. |

The audit at the end checks the honest servers' registers against the messages that were really
sent. Here are some more runs to try:

    tmp/main                                  # ten filings, and a liar with every trick
    tmp/main --lie reorder                    # a leader tries to reverse the queue, and is replaced
    tmp/main 10 10 10 --skew 0 --delay 1      # equal times go by filing number
    tmp/main --window 100 --grace 0 --seed 3  # late filings have to try again
    tmp/main --servers 7 --loss 30 --seed 2   # a larger network that loses messages
    tmp/main --help

## Subjects and awards

A **subject** is what a filing is for, and is named by 1 to 20 of a–z, 0–9 and `-`. To give a filing
one, write `TIME:SUBJECT` in place of its time. Filings with the same subject are rivals, and it
goes to the first of them in the register. The awards are printed before the audit, or by themselves
with `--awards`:

    tmp/main 100:a 105:a:shop 100:b 141:b 300:c --delay 1 --lie favor --awards

    Awards
      a: F2 at 122, disputable, against F1
      b: F3 at 124, clear, against F4
      c: F5 at 324, unopposed

The word after the time says whether the register shows that the winner was really sent first.

- A win is `unopposed` if there's no rival.
- It's `clear` if every rival's numbered row is for its first attempt, and is at least `--skew` plus
  `--delay` later than the winner's. A rival that's farther away than the winner (see "Far filers")
  has to be later by that difference too. A clear winner was really sent first.
- With `--loss` above 0, a win that would be clear is `presumed` instead. **A presumed winner may
  have been sent later,** since a rival's request may have been lost and sent again, and the times
  can't show that.
- Any other win is `disputable`. Above, F2 was sent after F1 and still took `a`, because the clocks
  differ by more than the 5 ms between them.

## Cheats

Any number of filers may cheat, as F2 did above. Write `TIME:SUBJECT:CHEAT`, with one of these:

- A `shop` waits until it has every server's stamp, or has a quorum and would ask again. It signs
  the earliest quorum of them. A far one doesn't settle for a quorum until its whole round trip is
  over, so with no loss it has every honest server's stamp to choose from.
- A `double` files honestly, and once more as soon as its place is final. Only the earlier place
  counts, and the other's row has `-` for its number. Equal times make one row.
- A `swap` gets stamps for no subject, and signs a position that puts them to its subject. No honest
  server accepts that, so it starts again honestly once that window is decided.

With `--lie favor`, the liar stamps cheats a minute early and others a minute late.

## Far filers

`--far F:MS` makes every message to or from the filer of filing F take MS milliseconds longer, from
0 to 10000. That's the filer's **distance**. Join several pairs with commas, as in
`--far 5:40,2:150`. An argument of digits, a colon and digits straight after the pairs, as in
`--far 1:5 2:50`, is taken for a missing comma, and exits with 2. Anywhere else it's a filing. The
pairs are listed in a `Far` line after `Network`.

Distance costs a filing that much of its priority:

    tmp/main 100:a 120:a --far 1:100 --delay 1 --lie honest --awards

    Awards
      a: F2 at 144, disputable, against F1

F1 was sent first, and is entered at 224. Its distance explains that gap, so the win isn't clear.

A far filer asks again as often as any other, and its messages are no likelier to be lost. But the
default grace doesn't allow for distance, so it may miss its window and start again, and one that's
too far may never get in. With no loss, adding twice its distance to the default grace keeps an
honest filer or a `shop` from being late.

## When a run gives up

A run gives up if a filing is still unsettled `--patience` after the last one was sent. Heavy loss
or too little grace can cause that, and the default patience doesn't allow for distance. What was
agreed so far is still printed, and a subject that has no entry yet is `not awarded`.

The run then names the farthest unsettled filing, or of equals the lowest number, and suggests the
default grace plus twice its distance. So `tmp/main 100:a 5000:a --far 1:350` ends with:

    fair-filing: gave up waiting; F1 is 350 ms away, so try --grace 830

If that filing isn't far, or the run already had that much grace, it gives only general advice.

## Exit codes and limits

| Exit code | What happened |
|-|-|
| 0 | All is well. |
| 1 | The run gave up waiting for a filing. |
| 2 | An option or an argument was wrong. |
| 3 | Output was lost. If that was the help, the code is 101. |
| 4 | The audit found a broken rule. |
| 102 | The program ran out of memory. |

`--servers` may be from 4 to 300, and `--filings` at most 1000000. `--help` gives the other options'
limits. A run within them can still take minutes and gigabytes:

- **Each window and each filing** takes time and memory. Empty windows count, so one filing sent
  after a day makes 172,801 of them. A million filings take about a minute and 2 GB.
- **Servers** multiply all the rest. Twice as many take four to ten times as long, and up to four
  times the memory. 300 take about 20 s for ten filings.
- **Waiting** costs more the smaller `--delay` is. Each filer or server that lacks an answer asks
  every server again once in each round trip. Servers wait out the `--skew`, and a `swap` waits for
  its window to close. With heavy loss or too little grace they may all wait until `--patience` runs
  out, which by default is over 20 windows.
- **Each far filer** costs in proportion to its distance divided by `--delay`. It asks again all the
  while, and those messages take memory for as long as they're on their way.

## What's proved

A filer can rely on the following, for four or more servers of which fewer than a third lie. It
holds in every honest server's register, whatever the liars sign and whatever the clocks and the
network do.

- A filing's time lies between two that honest servers gave that attempt for that subject, and
  inside its page's window. The filing's own filer signed it. This holds for cheats and far filers
  too.
- A filing that a quorum acknowledged is on its window's page, at that time, once the register has
  that page. So is one whose filer took its place as final with no receipt.
- Any two registers that have a page for a window have the same one, and a server never changes or
  removes a page.
- The whole register is in order of time, and equal times are in order of filing number.
- An honest filer's filing is never entered twice. It can only be under its own subject, and at the
  place that its filer is asking for, or has taken as final.
- A filing has one number at most, whatever its filer signs. That's for its first entry.
- A subject goes to the first numbered entry for it, and to no other, whatever any filer signs.
  Every honest server that has got as far has the same winner, and a subject never changes hands as
  a register grows.
- A clear winner was sent before every rival, whatever the options, provided that honest servers'
  stamps are on time. A stamp is on time if it's later than when the filing was sent plus its
  filer's distance. For a first attempt with no loss, it may be later by at most the skew plus the
  delay.

None of that says that a filing ever gets in, or that a register ever grows. What's said of a
filer's own place assumes that this filer is honest, though the others may lie. The proofs also
assume that signatures can't be forged: whatever bears an honest party's signature is something that
it remembers signing. There's no real cryptography. The compiler lets only one module build a
signature, and only the simulator hand out keys.

These rules are proved of the program's parts. Those for an honest server or filer hold whatever
it's sent. A **clerk** is the part of a server that signs for one window.

- A server remembers every stamp, acknowledgment, report and vote that it sends, and keeps one clerk
  for each window. A filer remembers every position that it sends.
- A stamp is what the server's clock read when the filer's own request first reached it.
- A clerk acknowledges every valid position while its window is open. After that, it votes for the
  first valid proposal of its current round, and casts its second vote when it's first shown a
  quorum's first votes in that round. A register keeps the first decision of each window.
- A filer gives up a position only when a quorum has decided that window without it, and always
  starts again once it's shown that. A place that it takes as final never changes.
- Handling a message never crashes a server, or a filer whose count of attempts fits in 64 bits.
- No message makes a server start on a window unless its clock, its register or a quorum's stamps
  have reached that window.
- For each window, a server keeps at most one lock for each place. From each server it keeps at most
  one report, and two votes a round, up to one round ahead of its own. But nothing limits the size
  of a message, or how many stamps and places a filer can make it keep.
- The travel time that the simulated network picks for a message between a filer and a server is
  from 1 ms to `--delay`, plus that filer's distance. Between servers it's at most `--delay`.
- A run exits with 0 only if the audit found no broken rule. That leaves out the audit's last line,
  "Every filing was settled before the run ended".
- No run has more than 300 servers, or more than 1000000 random filings.

## What's only tested

The rest is tested, and not proved. Every run is also audited as it ends.

- **Getting in.** Windows do get decided and filings do get in, with one liar, and so do cheats. The
  tests add lost messages, too little grace, and a liar that sends random messages. With no loss,
  the default grace plus twice its distance keeps an honest filer or a `shop` from being late.
- **What the proofs take on trust.** Honest stamps are on time, as the proof about clear wins
  assumes. Each filer gets the distance that `--far` gave it and any other gets 0, as that proof and
  the one about the network assume.
- **Servers.** A server passes messages on to its clerks and its register, survives its heartbeats
  (its regular looks at the clock), and can't be pushed into later rounds by a liar. Tests alone
  cover what it passes on inside a proposal or a decision, and when it closes a window, sends again
  or gives up on a leader.
- **Filers.** Tests alone cover how a filer gathers its stamps and acknowledgments. The three cheats
  and `favor` do as described, and with no loss a far `shop` has every honest server's stamp.
- **Awards.** Every subject and every rival is listed, and a win that meets the rule is called
  clear, or presumed.
- **The simulator.** A message arrives at the time that was picked for it, unless it's lost. A far
  filer asks as often as any other, and loses no more messages. The simulator follows the options,
  and gives each key to one party and each server its own clock. It skips only idle heartbeats, and
  the unanswered repeats of a `swap` that would arrive over 1,000 round trips before its window
  closes.
- **The output.** Tests alone cover the audit and the printout, and that a run which gives up exits
  with 1 and gives the right advice.

## The code

To check a change, run `stet prove --thorough` and then `stet test --thorough --scripts`. NOTES.md
lists the rules that must always hold. These are the modules in src/:

| Job | Modules |
|-|-|
| A filer's rules | `filer`, `position` |
| A server's rules | `server`, `clerk`, `agreement`, `ballot`, `page`, `register` |
| What every party shares | `charter`, `message`, `signing` |
| Numbers and winners | `queue`, `award` |
| The theorems | `safety` for one window, `guarantees` for registers, `contests` for awards |
| The simulator | `scenario`, `simulation`, `network`, `liar`, `owner`, `cheats/`, `audit` |
| The command's input | `main`, `command_line`, `options`, `filing`, `distance`, `argument` |
| Its output | `printout`, `advice` |

A module's own tests are beside it, and tests of whole runs are in src/topics/. test/run.sh tries
the built program on large inputs. slow/largest.sh tries the largest, and is run by hand with the
program's path in `PROGRAM`.
