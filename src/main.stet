// footprints FOLDER
//
// Makes up dance steps on a floor grid, on the terminal, and keeps them in FOLDER.
import cli
import io
import ./failure { Failure }
import ./folder { without_dots }
import ./session

// Makes footprint charts for dance steps, and keeps them in FOLDER. Press ? for the keys.
data Options { folder: cli.File }

Options is cli.Cli { folder as "FOLDER" }

fn main() -> u8 {
  options = cli.read<Options>("footprints") catch e { return cli.report(e) }
  ending = session.run(without_dots(options.folder.setting())) catch e {
    return match e {
      Failure(failure) => io.report(1, "footprints: {failure.message}")
      io.Error(problem) => io.report(1, "footprints: {problem}")
    }
  }

  match ending {
    :quit => 0
    :interrupted => 130  // as a shell reports Ctrl-C
  }
}
