// bundles PROJECT OUT
// bundles --export LOCALE [--all] PROJECT
// bundles --import SHEET PROJECT
import cli
import io
import json { quote }
import system
import ./build { Build }
import ./output
import ./project { Project }
import ./sheet_export
import ./sheet_import { Outcome }
import ./sheet_reader
import ./sheet_saver

// Builds a complete message bundle for each locale from partial translations.
data Options {
  project: cli.File,   // the folder that has locales.json, messages.json and translations/
  out: cli.File?,      // the folder to build into
  export_tag: Text?,   // don't build, but print a CSV sheet of what LOCALE has left to translate
  has_all_rows: Bool,  // export every message
  sheet: cli.File?,    // don't build, but save the translations in a sheet that has been filled in
}
  where [out is not none, export_tag is not none, sheet is not none].count(is_given => is_given)
      == 1, "give just one of OUT, --export and --import",
    export_tag is not none or not has_all_rows, "--all is only for --export"

Options is cli.Cli {
  project as "PROJECT",
  out as "OUT",
  export_tag as "--export LOCALE",
  has_all_rows as "--all",
  sheet as "--import SHEET"
}

// All that's written is made from a project that was loaded without a mistake.
claim before output.write(_, build) {
  any project.load(_) returned loaded { build.has_bundles_of(loaded) }
}

claim before sheet_saver.save_rows(_, loaded, locale, rows) {
  (any project.load(_) returned found { identical(loaded, found) })
    and any sheet_reader.parse(_) returned sheet {
      sheet.tag == locale.tag and identical(rows, sheet.rows)
    }
}

claim never uses files except [files.read, output.write, sheet_saver.save_rows]

table Failure | exit_code: u8 {
  mistake     | 1
  misuse      | 2
  unreadable  | 2
  unwritable  | 3
  refused_row | 4
}

fn report(failure: Failure, message: Str) -> u8 {
  io.report(failure.exit_code, "bundles: {system.unquoted_line(message)}")
}

fn report_mistake(mistake: project.Mistake) -> u8 {
  report(:mistake, "{mistake.file}: {mistake.reason}")
}

fn write_build(build: Build, project_folder: Path, out_folder: Path) -> u8 {
  proved require build.bundles.all_distinct(each => each.locale)
  claim if result == 0 { output.write(folder: out_folder) returned _ }

  is_among_inputs = io.is_within(out_folder, project.translations_folder(project_folder)) catch e {
    return report(:unwritable, "{e}")
  }

  if is_among_inputs {
    return report(:unwritable, "OUT can't be in the folder of translations")
  }

  removed = output.write(out_folder, build) catch e {
    return match e {
      output.InTheWay(file) =>
        report(:unwritable, "OUT has a {file.name} that no build wrote, so move or delete it")
      io.Error(error) => report(:unwritable, "{error}")
    }
  }

  for section in build.sections { Console.print(section.summary) }
  for tag in removed {
    Console.print("Removed the bundle for {tag}, which is no longer a locale.")
  }

  Console.print("Wrote {build.bundles.size} bundles and a work list.")
  0
}

fn export_sheet(loaded: Project, tag: Str, has_all_rows: Bool) -> u8 {
  chain = loaded.chain_of(tag) else return report(:misuse, "{quote(tag)} isn't in fallbacks")
  io.write_stdout(sheet_export.text(loaded.catalog, chain, has_all_rows)) catch e {
    return report(:unwritable, "{e}")
  }

  0
}

fn import_sheet(loaded: Project, project_folder: Path, sheet_file: Path) -> u8 {
  contents = io.read(sheet_file) catch e { return report(:unreadable, "{e}") }
  sheet = sheet_reader.parse(contents) catch e { return report(:mistake, "the sheet: {e.reason}") }
  tag = sheet.tag else {
    Console.print(Outcome {}.summary())
    return 0
  }

  chain =
    loaded.chain_of(tag) else return report(:mistake, "the sheet: {quote(tag)} isn't in fallbacks")
  locale = chain[0]
  outcome = sheet_saver.save_rows(project_folder, loaded, locale, sheet.rows) catch e {
    return match e {
      project.Mistake(mistake) => report_mistake(mistake)
      sheet_saver.SharedFile(other) => report(
        :unwritable,
        "{tag} and {other.tag} share a file of translations, so give each its own",
      )
      io.Error(error) => report(:unwritable, "{error}")
    }
  }

  for line in outcome.remarks(locale.grammar) { Console.print(line) }
  Console.print(outcome.summary())
  if outcome.refused_count() > 0 { Failure.refused_row.exit_code } else { 0 }
}

fn run(options: Options) -> u8 {
  claim if result == 0 and options.export_tag is none and options.sheet is none {
    options.out is some(out) and output.write(folder: out.path()) returned _
  }

  project_folder = options.project.path()
  loaded = project.load(project_folder) catch e {
    return match e {
      project.Mistake(mistake) => report_mistake(mistake)
      io.Error(error) => report(:unreadable, "{error}")
    }
  }

  for name in loaded.unread_files {
    Log.line("bundles: translations/{name} wasn't read, as it isn't for a locale in fallbacks")
  }

  if options.export_tag is some(tag) { return export_sheet(loaded, tag, options.has_all_rows) }
  if options.sheet is some(sheet) { return import_sheet(loaded, project_folder, sheet.path()) }

  out = options.out else panic("Options requires OUT if there's no other command")
  build = Build(loaded)  // Made here, so that the project is freed before the bundles are written.
  write_build(build, project_folder, out.path())
}

fn main() -> u8 {
  options = cli.read<Options>("bundles") catch e { return cli.report(e) }
  run(options)
}
