// bundles PROJECT OUT
import cli
import io
import system
import ./build { Build }
import ./output
import ./project

// Builds a complete message bundle for each locale from partial translations.
data Options {
  project: cli.File,  // the folder that has locales.json, messages.json and translations/
  out: cli.File,      // the folder to write to
}

Options is cli.Cli { project as "PROJECT", out as "OUT" }

// All that's written is made from a project that was loaded without a mistake.
claim before output.write(_, build) {
  any project.load(_) returned loaded { build.has_bundles_of(loaded) }
}

claim never uses files except [files.read, output.write]

table Failure | exit_code: u8 {
  mistake     | 1
  unreadable  | 2
  unwritable  | 3
}

fn report(failure: Failure, message: Str) -> u8 {
  io.report(failure.exit_code, "bundles: {system.unquoted_line(message)}")
}

fn run(project_folder: Path, out_folder: Path) -> u8 {
  claim if result == 0 { output.write(folder: out_folder) returned _ }

  loaded = project.load(project_folder) catch e {
    return match e {
      project.Mistake(mistake) => report(:mistake, "{mistake.file}: {mistake.reason}")
      io.Error(error) => report(:unreadable, "{error}")
    }
  }

  for name in loaded.unread_files {
    Log.line("bundles: translations/{name} wasn't read, as it isn't for a locale in fallbacks")
  }

  is_among_inputs = io.is_within(out_folder, project.translations_folder(project_folder)) catch e {
    return report(:unwritable, "{e}")
  }

  if is_among_inputs {
    return report(:unwritable, "OUT can't be in the folder of translations")
  }

  build = Build(loaded)
  removed = output.write(out_folder, build) catch e {
    return match e {
      output.InTheWay(file) =>
        report(:unwritable, "OUT has a {file.name} that no build wrote, so move or delete it")
      io.Error(error) => report(:unwritable, "{error}")
    }
  }

  for section in build.sections { Console.print(section.summary) }
  for tag in removed {
    Console.print("Removed the bundle for {tag}, which is no longer a locale.")
  }

  Console.print("Wrote {build.bundles.size} bundles and a work list.")
  0
}

fn main() -> u8 {
  options = cli.read<Options>("bundles") catch e { return cli.report(e) }
  run(options.project.path(), options.out.path())
}
