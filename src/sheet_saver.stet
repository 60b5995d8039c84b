// Saves a sheet's rows in their locale's file of translations.
import io
import ./catalog { Catalog, Locale }
import ./message_files
import ./project { Project }
import ./sheet_import { Outcome }
import ./sheet_reader { Row }

// Saves the rows that can be, in one step, and returns what became of each.
pub fn save_rows(folder: Path, loaded: Project, locale: Locale, rows: Map<Text, Row>) -> Outcome {
  // All that's replaced is this locale's file, and only if a row can be saved.
  claim before io.update(path) {
    path == project.translations_file(folder, locale.tag)
      and any sheet_import.settle(_, _, _) returned found { not found.saved.is_empty() }
  }

  claim never uses files except [files.read, io.make_folders, io.sync_parent, io.update]

  // Taking the file's lock writes to its folder, and may have to make that. So a preview, on the
  // project as it was loaded, lets an import with nothing to save leave the disk alone.
  file = project.translations_file(folder, locale.tag)
  preview = sheet_import.settle(loaded.catalog, locale, rows)
  if preview.saved.is_empty() {
    // The rows may be unchanged only because an import that was cut short has just saved them.
    if io.exists(file) { io.sync_parent(file) }
    return preview
  }

  check_not_shared(folder, loaded, locale.tag)
  io.make_folders(project.translations_folder(folder))
  settle_under_lock(file, loaded.catalog, locale, rows)
}

// A link makes the locale's file that of the locale `tag` too.
pub data SharedFile { tag: Text }

// Saving a shared file would change another locale's translations, and might break them by its
// rules.
fn check_not_shared(folder: Path, loaded: Project, tag: Str) {
  file = project.translations_file(folder, tag)
  for chain in loaded.chains {
    other = chain[0].tag
    if other != tag and io.is_within(project.translations_file(folder, other), file) {
      fail SharedFile { tag: other }
    }
  }
}

// `io.update` saves whatever its closure returns, so the closure fails with this to leave the file
// as it is, or missing. It isn't an error.
data LeaveFileAlone {}

// Another import may have saved since the project was loaded. So the outcome that counts is settled
// on the very contents that are replaced, while other imports wait.
fn settle_under_lock(
  file: Path,
  catalog: Catalog,
  locale: Locale,
  rows: Map<Text, Row>,
) -> Outcome {
  var outcome = Outcome {}
  io.update(file, found => {
    contents = found else `{}`.bytes
    translations = project.parse_translations(contents, locale.tag, catalog.sources)
    outcome = sheet_import.settle(catalog, Locale { ..locale, translations }, rows)
    if outcome.saved.is_empty() { fail LeaveFileAlone {} }

    text = message_files.with_translations(contents, outcome.saved) catch _ {
      panic("these contents have just been parsed")
    }

    text.into_bytes()
  }) catch LeaveFileAlone(_) {}

  outcome
}
