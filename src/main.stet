// The command that drives the library. It's the only module that uses files or streams.
import cli
import io
import system
import ./mistakes { find_mistakes }
import ./season { Season }

// Shares out a ballet season's leading performances.
data Options {
  file: cli.FileOrDash,  // the season as JSON, or - for standard input
}

Options is cli.Cli { file as "SEASON" }

type Failure = invalid(List<Text>) | unreadable(Text) | output_lost(Text)

fn run(options: Options) {
  source = io.reader_or_stdin(options.file.path()).read_all() catch e {
    fail Failure.unreadable("{e}")
  }

  season = Season.from_json(source) catch e { fail Failure.invalid(["{e}"]) }
  mistakes = find_mistakes(season)
  if not mistakes.is_empty() {
    fail Failure.invalid(mistakes.map(mistake => mistake.message()))
  }

  io.write_stdout("{season.name}\n") catch e { fail Failure.output_lost("{e}") }
}

fn complain(exit_code: u8, messages: [Text]) -> u8 {
  for message in messages {
    _ = io.report(exit_code, "leading-roles: {system.unquoted_line(message)}")
  }

  exit_code
}

fn main() -> u8 {
  options = cli.read<Options>("leading-roles") catch e { return cli.report(e) }
  run(options) catch failure {
    return match failure {
      :invalid(messages) => complain(1, messages)
      :unreadable(message) => complain(2, [message])
      :output_lost(message) => complain(3, ["the output is incomplete: {message}"])
    }
  }

  0
}
