// Audits puzzles that are far too large for the audit in each run, and whose sweeps are shared
// among the cores.
import /src/audit { audit }
import /src/check { Limits, check }
import /src/parse { parse }
import /src/rules { Rules }

const siege: [u8] = embed "../puzzles/siege.txt"

const limits = Limits { max_states: 20_000_000, max_triggers: 1000, max_wins: 10, skips: true }

// The siege, with less life and without its last two spells.
fn is_confirmed(life: Int, win_count: Int) -> Bool {
  text = siege.utf8_lossy().replace("life: 41", "life: {life}").replace(", Whirlwind, Ritual", "")
  puzzle = parse(text) catch _ { return false }
  findings = check(puzzle, limits)
  opinion = audit(puzzle, Rules.new(puzzle, limits.max_triggers), findings.wins, 100_000_000)
  Console.print(
    "life {life}: {findings.effort.states} tables, {findings.wins.size} wins, {opinion}"
  )
  findings.wins.size == win_count and not findings.stops.any() and opinion == :confirmed
}

fn main() -> u8 {
  if is_confirmed(29, 0) and is_confirmed(28, 3) { 0 } else { 1 }
}
