// bundles PROJECT OUT
import cli
import io
import system
import ./build { Build }
import ./output
import ./project

// Builds a complete message bundle for each locale from partial translations.
data Options {
  project: cli.File,  // the folder that has locales.json, messages.json and translations/
  out: cli.File,      // the folder to write to
}

Options is cli.Cli { project as "PROJECT", out as "OUT" }

table Failure | exit_code: u8 {
  mistake     | 1
  unreadable  | 2
  unwritable  | 3
}

fn report(failure: Failure, message: Str) -> u8 {
  io.report(failure.exit_code, "bundles: {system.unquoted_line(message)}")
}

fn main() -> u8 {
  options = cli.read<Options>("bundles") catch e { return cli.report(e) }
  loaded = project.load(options.project.path()) catch e {
    return match e {
      project.Mistake(mistake) => report(:mistake, "{mistake.file}: {mistake.reason}")
      io.Error(error) => report(:unreadable, "{error}")
    }
  }

  build = Build(loaded)
  output.write(options.out.path(), build) catch e { return report(:unwritable, "{e}") }

  for section in build.sections { Console.print(section.summary) }
  Console.print("Wrote {build.bundles.size} bundles and a work list.")

  0
}
