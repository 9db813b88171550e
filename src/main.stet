// winturn [FILE]
//
// Reads a one-turn puzzle, searches it and prints what it found. The exit code is the verdict.
import cli
import io
import system
import ./check { Limits, MaxTriggers, MaxWins, check }
import ./parse { parse }
import ./report { report }
import ./survey { MaxStates }

// Checks a puzzle in which the player has to win in one turn. Exits with 0 if it has exactly one
// win, 1 if it has none or several, 2 if it can't be read, and 3 if a limit left that unknown.
//
// A puzzle can name its intended wins, each by a line `solution:` with its steps below it, in the
// report's words. Then it exits with 0 if they all win and there's no other win or shortcut, and
// with 1 if one fails or there is.
data Options {
  file: cli.File?,                     // the puzzle, or else standard input
  max_wins: MaxWins = 10,              // list at most N wins, besides the intended ones
  max_states: MaxStates = 20_000_000,  // stop a search at N tables
  max_triggers: MaxTriggers = 1000,    // stop an action that sets off more than N triggers
  no_skip: Bool,                       // try independent actions in every order
}

Options is cli.Cli { file as "FILE" }

fn read_input(file: cli.File?) -> List<u8> {
  input = io.reader_or_stdin(file?.path())
  input.read_all()
}

fn refuse(message: Str) -> u8 { io.report(2, "winturn: {system.unquoted_line(message)}") }

fn main() -> u8 {
  // The exit code says "unique" only of one win, and "as intended" only of wins and solutions that
  // all agree, from searches that no limit stopped.
  claim result != 0 or check called or cli.read failed _
  claim every check(checked, _) returned findings {
    result != 0
      or (not findings.stops.states
        and not findings.stops.triggers
        and if checked.solutions.is_empty() {
          findings.wins.size == 1
        } else {
          findings.is_all_intended()
        })
  }

  // Nor does it say "no win", "several wins" or "not as intended" where a limit may have made it
  // look so.
  claim every check(checked, _) returned findings {
    result != 1
      or if checked.solutions.is_empty() {
        (findings.wins.size > 1 and not findings.may_be_one)
          or (findings.wins.is_empty()
            and not findings.stops.states
            and not findings.stops.triggers)
      } else {
        findings.has_a_fault()
      }
  }

  options = cli.read<Options>("winturn") catch e { return cli.report(e) }
  bytes = read_input(options.file) catch e { return refuse("{e}") }
  text = bytes.utf8() else return refuse("the puzzle isn't UTF-8 text")
  puzzle = parse(text) catch e {
    return refuse(if e.line is some(line) { "line {line}: {e.message}" } else { e.message })
  }

  limits = Limits {
    max_states: options.max_states,
    max_triggers: options.max_triggers,
    max_wins: options.max_wins,
    skips: not options.no_skip,
  }

  findings = check(puzzle, limits)
  io.write_stdout(report(puzzle, limits, findings)) catch e {
    return io.report(4, "winturn: the report was lost: {e}")
  }

  findings.verdict().exit_code
}
