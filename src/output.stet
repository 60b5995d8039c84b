// Writes the output folder. No other module changes a file.
import io
import ./build { Build }
import ./worklist

const worklist_file = "worklist.txt"

pub fn write(folder: Path, build: Build) {
  io.make_folders(folder)
  for each in build.bundles { io.save("{folder}/{each.locale}.json", each.file_text()) }
  io.save("{folder}/{worklist_file}", worklist.file_text(build.sections))
}
