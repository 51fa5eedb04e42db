// Everything that decides how a run goes.
import ./award { Award, Uncertainty }
import ./charter { Charter }
import ./distance { Distances }
import ./filing { Cheat, Filing }
import ./liar { Lie }
import ./network { Delay, Percent }
import ./queue { Queue }

pub data Scenario {
  charter: Charter,
  filings: List<Filing>,     // in order of filing number
  clock_offsets: List<Int>,  // how far ahead each server's clock is
  skew: Int,                 // the furthest ahead that a clock could have been
  grace: Int,
  max_delay: Delay,
  loss: Percent,
  distances: Distances = Distances {},
  patience: Int,  // how long the run may go on after the last filing is sent
  liar: Int,      // a server's number
  lie: Lie,
  seed: Int,
}
  where clock_offsets.size == charter.servers,
    1 <= liar <= charter.servers,
    clock_offsets.all(offset => 0 <= offset <= skew)

// A request, a stamp and a lock each make one trip, so with no loss no near filer misses its
// window.
pub fn default_grace(skew: Int, delay: Int) -> Int { skew + 3 * delay }

// By filing number.
pub fn Scenario.cheats(self) -> Map<Int, Cheat> {
  var cheats = Map<Int, Cheat>()
  for index, filing in @filings {
    if filing.cheat is some(cheat) { cheats[index + 1] = cheat }
  }

  cheats
}

pub fn Scenario.awards(self, queue: Queue) -> List<Award> {
  uncertainty = Uncertainty {
    margin: @skew + @max_delay,
    distances: @distances,
    is_lossy: @loss > 0,
  }

  award.awards(queue, @filings, uncertainty)
}
