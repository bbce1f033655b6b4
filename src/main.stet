// The command that drives the library. It's the only module that uses files or streams.
import cli
import io
import json
import system
import ./casting { Effort, cast, default_effort, publish }
import ./report { describe }
import ./season { Season }

// Shares out a ballet season's leading performances.
data Options {
  file: cli.FileOrDash,             // the season as JSON, or - for standard input
  json: Bool,                       // print the casting as JSON
  publish: Bool,                    // print the season as JSON, with its casts announced
  effort: Effort = default_effort,  // how long to search
} where not (json and publish), "--publish can't be used with --json"

Options is cli.Cli { file as "SEASON" }

type Failure = invalid(List<Text>) | unreadable(Text) | output_lost(Text)

fn run(options: Options) {
  source = io.reader_or_stdin(options.file.path()).read_all() catch e {
    fail Failure.unreadable("{e}")
  }

  season = Season.from_json(source) catch e { fail Failure.invalid(["{e}"]) }
  casting = cast(season, options.effort) catch e {
    fail Failure.invalid(e.mistakes.map(mistake => mistake.message()))
  }

  output = if options.json {
    json.pretty(json.encode(casting)) + "\n"
  } else if options.publish {
    publish(season, casting).to_json() + "\n"
  } else {
    describe(season, casting)
  }

  io.write_stdout(output) catch e { fail Failure.output_lost("{e}") }
}

fn complain(exit_code: u8, messages: [Text]) -> u8 {
  for message in messages {
    _ = io.report(exit_code, "leading-roles: {system.unquoted_line(message)}")
  }

  exit_code
}

fn main() -> u8 {
  options = cli.read<Options>("leading-roles") catch e { return cli.report(e) }
  run(options) catch failure {
    return match failure {
      :invalid(messages) => complain(1, messages)
      :unreadable(message) => complain(2, [message])
      :output_lost(message) => complain(3, ["the output is incomplete: {message}"])
    }
  }

  0
}
