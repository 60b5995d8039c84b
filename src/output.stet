// Writes the output folder. No other module changes a file.
import io
import ./bundle { Bundle }

pub fn write(folder: Path, bundles: [Bundle]) {
  io.make_folders(folder)
  for each in bundles { io.save("{folder}/{each.locale}.json", each.file_text()) }
}
