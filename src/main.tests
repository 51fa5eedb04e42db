// The command's exit codes, and the helpers with which other tests run it.
import server/scenarios { CommandResult, run_command }
import ./options { scenario_of }

// Lets the scene run the real main on a simulated machine, by `run_command`.
pub fn with_tool(scene: fn()) { scenarios.run(main, autostart: false, scene) }

// How the printout ends when all is well.
pub fn clean_audit(has_subjects: Bool) -> Text {
  "Audit\n"
    + "  yes  Every time lies between times that honest servers gave\n"
    + "  yes  Every filing is where its filer asked\n"
    + "  yes  Every filing that a quorum acknowledged is in its window\n"
    + "  yes  Every honest server has the same page for each closed window\n"
    + "  yes  The register goes by time, and then by filing number\n"
    + "  yes  No filing is entered twice\n"
    + (if has_subjects { "  yes  Every subject goes to its first filing\n" } else { "" })
    + "  yes  Every filing was settled before the run ended\n"
}

test "a seed repeats its run" with scenarios {
  with_tool(() => {
    first = run_command("--seed 5 --loss 20")
    expect first.exit_code == 0
    expect run_command("--seed 5 --loss 20") == first
  })
}

test "a run that can't finish says so" with scenarios {
  with_tool(() => {
    outcome = run_command("5 --loss 100 --patience 1000")
    expect outcome.exit_code == 1
    expect outcome.stdout.ends_with("  NO   Every filing was settled before the run ended\n")
    expect outcome.stderr.starts_with("fair-filing: gave up waiting")
  })
}

// No option makes a run break a rule, so this gives main's last step a verdict of its own.
test "a broken rule is shown, and exits with 4 even if the run gave up too" with scenarios {
  rule = each(Rule.all)
  run = simulation.run(scenario_of("5:a --patience 1000 --loss {each(0, 100)}"))
  scenarios.run(() => conclude(run, [rule], only_awards: false), autostart: false, () => {
    outcome = run_command("")
    expect outcome.exit_code == 4
    expect outcome.stderr == "fair-filing: the audit found a broken rule\n"
    for other in Rule.all {
      expect outcome.stdout.contains(
        "  {if other == rule { "NO " } else { "yes" }}  {other.text}\n"
      )
    }
  })
}
