// winturn [FILE]
//
// Reads a one-turn puzzle, and checks it.
import cli
import io
import system
import ./footprint { Independence }
import ./parse { parse }
import ./rules { Rules }
import ./survey

// Checks a puzzle in which the player has to win in one turn.
data Options { file: cli.File? }

Options is cli.Cli { file as "FILE" }

fn read_input(file: cli.File?) -> Text {
  input = io.reader_or_stdin(file?.path())
  input.read_all().utf8_lossy()
}

fn refuse(message: Str) -> u8 { io.report(2, "winturn: {system.unquoted_line(message)}") }

fn main() -> u8 {
  options = cli.read<Options>("winturn") catch e { return cli.report(e) }
  text = read_input(options.file) catch e { return refuse("{e}") }
  puzzle = parse(text) catch e {
    return refuse(if e.line is some(line) { "line {line}: {e.message}" } else { e.message })
  }

  rules = Rules.new(puzzle, 1000)
  found = survey.survey(rules, Independence.of(rules), 20_000_000)
  Console.print(
    "{found.effort}, and the shortest win takes {found.distance(survey.start_id) else 0}"
  )
  0
}
