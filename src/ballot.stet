// What servers say as they agree on a window's page, and how anyone can check it.
//
// A round has four steps, as in PBFT. Each server reports what it has locked, the leader proposes a
// quorum of those reports, and the servers vote to prepare and then to commit the resulting page.
import ./charter { Charter }
import ./page { Page }
import ./signing { Cosigned, Signed }

pub type Phase = prepare | commit

pub data Vote { phase: Phase, window: Int, round: Int, page: Page }

// Whether a quorum cast this vote. A certificate for `:commit` decides its window.
pub fn is_certificate(votes: Cosigned<Vote>, charter: Charter, window: Int, phase: Phase) -> Bool {
  votes.statement.phase == phase
    and votes.statement.window == window
    and charter.is_quorum(votes.signers)
}

// A server makes one as it enters each round. Its first report closes the window.
pub data Report {
  window: Int,
  round: Int,
  locked: Page,
  prepared: Cosigned<Vote>?,  // the certificate for the last page that it voted to commit
}

pub fn Report.is_valid(self, charter: Charter) -> Bool {
  @round >= 1 and @locked.is_valid(charter, @window) and match @prepared {
    some(votes) =>
      is_certificate(votes, charter, @window, :prepare) and 1 <= votes.statement.round < @round
    none => true
  }
}

// A leader chooses only whose reports to use. Each server works out the page for itself.
pub data Proposal { window: Int, round: Int, reports: List<Signed<Report>> }

pub fn Proposal.is_valid(self, charter: Charter) -> Bool {
  charter.is_quorum(@reports.map(report => report.signer)) and @reports.all(report => {
    report.statement.window == @window
      and report.statement.round == @round
      and report.statement.is_valid(charter)
  })
}

// The page that was prepared last, since some server may have seen it committed. If there's none,
// it's everything that any of the reports has locked.
pub fn Proposal.page(self) -> Page {
  claim @leads_to(result)

  prepared = @reports.filter_map(report => report.statement.prepared)
  if prepared.max_by(votes => votes.statement.round) is some(latest) {
    return latest.statement.page
  }

  Page.of(@reports.flat_map(report => report.statement.locked.positions.value))
}

pub spec fn Proposal.leads_to(self, page: Page) -> Bool {
  @is_fresh_page(page) or any report in @reports { @carries_over(report.statement, page) }
}

// Nothing was prepared, and the page has all that the reports locked and nothing else.
pub spec fn Proposal.is_fresh_page(self, page: Page) -> Bool {
  (every report in @reports {
    report.statement.prepared is none and every position in report.statement.locked.positions {
      page.has(position.statement.place())
    }
  })
    and every position in page.positions {
      any report in @reports { report.statement.locked.positions.has(position) }
    }
}

// This report has the page as prepared, and no other has one from a later round.
pub spec fn Proposal.carries_over(self, latest: Report, page: Page) -> Bool {
  latest.prepared is some(votes) and votes.statement.page == page and every report in @reports {
    if report.statement.prepared is some(other) { other.statement.round <= votes.statement.round }
  }
}
