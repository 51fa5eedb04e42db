// What to suggest when a run gives up.
import ./scenario { default_grace }
import ./simulation { Simulation }

// This is none if the run left no filing unsettled.
pub fn what_to_try(run: Simulation) -> LogLine? {
  scenario = run.scenario
  filing = try run.unsettled_filings().min_by(each => (-scenario.distances.of_filer(each), each))
  distance = scenario.distances.of_filer(filing)
  grace = default_grace(scenario.skew, scenario.max_delay) + 2 * distance
  if distance > 0 and scenario.grace < grace {
    "F{filing} is {distance} ms away, so try --grace {grace}"
  } else {
    "try more --patience or --grace, or less --loss"
  }
}
