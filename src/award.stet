// Who has each subject, and whether the times show that the winner was really sent first.
import ./distance { Distances }
import ./filing { Filing }
import ./position { Entry, Subject }
import ./queue { Queue }

// A win is presumed if it would be clear, but messages may have been lost. The times can't show
// whether a rival had to ask again.
pub type Verdict = unopposed | clear | presumed | disputable

// The rivals are filing numbers, whether or not they were entered.
pub data Win { winner: Entry, verdict: Verdict, rivals: List<Int> }

// There's no win until one of the subject's filings is in the register.
pub data Award { subject: Subject, win: Win? }

// What limits how much the registered times can show of who was sent first.
pub data Uncertainty {
  margin: Int,  // how much the clocks and the network can hide, which is the skew plus the delay
  distances: Distances,
  is_lossy: Bool,
}

// One for each subject, in ASCII order.
pub fn awards(queue: Queue, filings: [Filing], uncertainty: Uncertainty) -> List<Award> {
  // No subject is listed twice, and each goes to the queue's winner.
  claim every j in 0..result.size {
    every i in 0..j { result[i].subject != result[j].subject }
  }

  claim every award in result { award.win?.winner == queue.winners.get(award.subject) }

  // No win is clear on a lossy network, or presumed on any other.
  claim every award in result {
    if award.win is some(win) {
      if uncertainty.is_lossy { win.verdict is not :clear } else { win.verdict is not :presumed }
    }
  }

  // A win is clear or presumed only if every rival trails by the margin.
  claim every award in result {
    if award.win is some(win) and win.verdict is :clear | :presumed {
      every index, filing in filings {
        if filing.subject == award.subject and index + 1 != win.winner.request.filing {
          trails_by_margin(queue, index + 1, win.winner, uncertainty)
        }
      }
    }
  }

  contenders = contenders_by_subject(filings)
  contenders.keys().sorted().map(subject => {
    win = queue.winners.get(subject)
      .map(winner => judge(queue, winner, contenders[subject], uncertainty))
    Award { subject, win }
  })
}

// The filing counts at its first attempt, and that's at least the margin later than the winner,
// both as the times stand and with each filer's distance taken off.
pub spec fn trails_by_margin(
  queue: Queue,
  filing: Int,
  winner: Entry,
  uncertainty: Uncertainty,
) -> Bool {
  Uncertainty { margin, distances, .. } = uncertainty
  winner_if_near = winner.time - distances.of_filer(winner.request.filing)
  any entry in queue.entries {
    entry.request.filing == filing
      and entry.request.attempt == 1
      and entry.time - winner.time >= margin
      and entry.time - distances.of_filer(filing) - winner_if_near >= margin
  }
}

fn contenders_by_subject(filings: [Filing]) -> Map<Subject, List<Int>> {
  claim every index, filing in filings {
    if filing.subject is some(subject) {
      result.get(subject) is some(listed) and listed.has(index + 1)
    }
  }

  var contenders = Map<Subject, List<Int>>()
  for index, filing in filings {
    if filing.subject is some(subject) { contenders.get_or_insert(subject, []).push(index + 1) }
  }

  contenders
}

fn judge(queue: Queue, winner: Entry, contenders: [Int], uncertainty: Uncertainty) -> Win {
  claim result.winner == winner
  claim if uncertainty.is_lossy {
    result.verdict is not :clear
  } else {
    result.verdict is not :presumed
  }

  claim (result.verdict is :disputable) == any filing in contenders {
    filing != winner.request.filing and not trails_by_margin(queue, filing, winner, uncertainty)
  }

  rivals = contenders.filter(filing => filing != winner.request.filing)
  verdict: Verdict = if rivals.is_empty() {
    :unopposed
  } else if rivals.all(rival => is_clearly_later(queue.entry_of(rival), winner, uncertainty)) {
    if uncertainty.is_lossy { :presumed } else { :clear }
  } else {
    :disputable
  }

  Win { winner, verdict, rivals }
}

// A later attempt's time says nothing about how early the filing was first sent. A rival that's
// farther than the winner is stamped that much later, even if they were sent together.
fn is_clearly_later(rival: Entry?, winner: Entry, uncertainty: Uncertainty) -> Bool {
  entry = rival else return false
  Uncertainty { margin, distances, .. } = uncertainty
  farther_by = distances.of_filer(entry.request.filing) - distances.of_filer(winner.request.filing)
  entry.request.attempt == 1 and entry.time >= winner.time + margin + max(farther_by, 0)
}
