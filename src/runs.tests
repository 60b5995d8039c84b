// What the tests of whole runs share. They run the real main on a simulated machine, which has a
// project in app/, and read back what it writes to out/.
import json
import server/scenarios { CommandResult, read_file, run_command, write_file }
import ./bundle { Bundle }
import ./main

// The contents of a project's files. `translations` has each locale's tag and file.
pub data ProjectFiles { locales: Text, messages: Text, translations: List<(Text, Text)> = [] }

// Each file's name within the project, and its contents.
pub fn ProjectFiles.all(self) -> List<(Text, Text)> {
  var files: List<(Text, Text)> = [("locales.json", @locales), ("messages.json", @messages)]
  for (tag, contents) in @translations { files.push(("translations/{tag}.json", contents)) }
  files
}

pub fn with_project(files: ProjectFiles, scene: fn()) {
  scenarios.run(main.main, autostart: false, () => {
    for (name, contents) in files.all() { write_file("app/{name}", contents) }
    scene()
  })
}

pub fn lines(each_line: [Text]) -> Text { each_line.map(line => line + "\n").join("") }

pub fn run_build() { expect run_command("app out").exit_code == 0 }

// Builds the project, and expects it to print just this line for each locale.
pub fn expect_summary(summary: [Text]) {
  expect run_command("app out") == CommandResult {
    stdout: "{lines(summary)}Wrote {summary.size + 2} bundles and a work list.\n",
  }
}

pub fn built_file(name: Str) -> Text { read_file("out/{name}") else panic("it wasn't written") }

pub fn bundle_of(tag: Str) -> Bundle { json.decode_strict<Bundle>(built_file("{tag}.json")) }

// The locale that each of the bundle's messages came from, in order.
pub fn origins(tag: Str) -> Text {
  bundle_of(tag).messages.map((_, entry) => entry.locale).join(" ")
}

pub fn problems_in(worklist: Str) -> List<Text> {
  worklist.lines().filter_map(line => line.strip_prefix("  problem: ")).map(problem => "{problem}")
}

pub fn listed_problems() -> List<Text> { problems_in(built_file("worklist.txt")) }

pub const sheet_header =
  "\u{feff}locale,key,status,group,note,forms,source,was,problems,current,translation"

// Runs an export, and expects its sheet to have just these lines below the header.
pub fn expect_rows(arguments: Str, rows: [Text]) {
  expect run_command(arguments) == CommandResult { stdout: "{sheet_header}\n{lines(rows)}" }
}

// The columns that an import needs.
pub const short_header = "locale,key,source,current,translation"

pub fn import_sheet(contents: [u8]) -> CommandResult {
  write_file("sheet.csv", contents)
  run_command("--import sheet.csv app")
}

pub fn import_rows(rows: [Text]) -> CommandResult { import_sheet("{short_header}\n{lines(rows)}") }

pub fn translations_of(tag: Str) -> Text? { read_file("app/translations/{tag}.json") }
