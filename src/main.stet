// bundles PROJECT OUT
// bundles --export LOCALE [--all] PROJECT
import cli
import io
import json { quote }
import system
import ./build { Build }
import ./output
import ./project { Project, has_distinct_tags }
import ./sheet_export

// Builds a complete message bundle for each locale from partial translations.
data Options {
  project: cli.File,   // the folder that has locales.json, messages.json and translations/
  out: cli.File?,      // the folder to build into
  export_tag: Text?,   // don't build, but print a CSV sheet of what LOCALE has left to translate
  has_all_rows: Bool,  // export every message
}
  where (out is none) != (export_tag is none), "give either OUT or --export",
    export_tag is not none or not has_all_rows, "--all is only for --export"

Options is cli.Cli {
  project as "PROJECT", out as "OUT", export_tag as "--export LOCALE", has_all_rows as "--all"
}

// All that's written is made from a project that was loaded without a mistake.
claim before output.write(_, build) {
  any project.load(_) returned loaded { build.has_bundles_of(loaded) }
}

claim never uses files except [files.read, output.write]

table Failure | exit_code: u8 {
  mistake     | 1
  misuse      | 2
  unreadable  | 2
  unwritable  | 3
}

fn report(failure: Failure, message: Str) -> u8 {
  io.report(failure.exit_code, "bundles: {system.unquoted_line(message)}")
}

fn build_bundles(loaded: Project, project_folder: Path, out_folder: Path) -> u8 {
  proved require has_distinct_tags(loaded)
  claim if result == 0 { output.write(folder: out_folder) returned _ }

  is_among_inputs = io.is_within(out_folder, project.translations_folder(project_folder)) catch e {
    return report(:unwritable, "{e}")
  }

  if is_among_inputs {
    return report(:unwritable, "OUT can't be in the folder of translations")
  }

  build = Build(loaded)
  removed = output.write(out_folder, build) catch e {
    return match e {
      output.InTheWay(file) =>
        report(:unwritable, "OUT has a {file.name} that no build wrote, so move or delete it")
      io.Error(error) => report(:unwritable, "{error}")
    }
  }

  for section in build.sections { Console.print(section.summary) }
  for tag in removed {
    Console.print("Removed the bundle for {tag}, which is no longer a locale.")
  }

  Console.print("Wrote {build.bundles.size} bundles and a work list.")
  0
}

fn export_sheet(loaded: Project, tag: Str, has_all_rows: Bool) -> u8 {
  chain = loaded.chain_of(tag) else return report(:misuse, "{quote(tag)} isn't in fallbacks")
  io.write_stdout(sheet_export.text(loaded.catalog, chain, has_all_rows)) catch e {
    return report(:unwritable, "{e}")
  }

  0
}

fn main() -> u8 {
  options = cli.read<Options>("bundles") catch e { return cli.report(e) }
  project_folder = options.project.path()
  loaded = project.load(project_folder) catch e {
    return match e {
      project.Mistake(mistake) => report(:mistake, "{mistake.file}: {mistake.reason}")
      io.Error(error) => report(:unreadable, "{error}")
    }
  }

  for name in loaded.unread_files {
    Log.line("bundles: translations/{name} wasn't read, as it isn't for a locale in fallbacks")
  }

  if options.export_tag is some(tag) { return export_sheet(loaded, tag, options.has_all_rows) }

  out = options.out else panic("Options has a job")
  build_bundles(loaded, project_folder, out.path())
}
