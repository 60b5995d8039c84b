// bundles PROJECT OUT
import cli
import io
import system
import ./bundle { Bundle }
import ./output
import ./project { Project }

// Builds a complete message bundle for each locale from partial translations.
data Options {
  project: cli.File,  // the folder that has locales.json, messages.json and translations/
  out: cli.File,      // the folder to write to
}

Options is cli.Cli { project as "PROJECT", out as "OUT" }

table Failure | exit_code: u8 {
  mistake     | 1
  unreadable  | 2
  unwritable  | 3
}

fn report(failure: Failure, message: Str) -> u8 {
  io.report(failure.exit_code, "bundles: {system.unquoted_line(message)}")
}

fn build_bundles(loaded: Project) -> List<Bundle> {
  var bundles: List<Bundle> = [bundle.for_locale(loaded.catalog, [])]
  for chain in loaded.chains { bundles.push(bundle.for_locale(loaded.catalog, chain)) }
  bundles.push(bundle.for_test_language(loaded.catalog, loaded.test_tag))
  bundles
}

fn main() -> u8 {
  options = cli.read<Options>("bundles") catch e { return cli.report(e) }
  loaded = project.load(options.project.path()) catch e {
    return match e {
      project.Mistake(mistake) => report(:mistake, "{mistake.file}: {mistake.reason}")
      io.Error(error) => report(:unreadable, "{error}")
    }
  }

  output.write(options.out.path(), build_bundles(loaded)) catch e {
    return report(:unwritable, "{e}")
  }

  0
}
