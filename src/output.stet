// Writes a build to the output folder.
import io
import json
import ./build { Build }
import ./bundle { Bundle }
import ./config
import ./worklist

const worklist_file = "worklist.txt"

fn bundle_path(folder: Path, tag: Str) -> Path { "{folder}/{tag}.json" }
fn worklist_path(folder: Path) -> Path { "{folder}/{worklist_file}" }

// The output folder has a file with this name that no build wrote.
pub data InTheWay { name: Text }

// Each file is replaced in one step. Returns the tags of the old bundles that it removed.
pub fn write(folder: Path, build: Build) -> List<Text> {
  proved require build.bundles.all_distinct(each => each.locale)

  // Apart from the work list, all that's saved is a bundle, under its own locale's name.
  claim before io.save(path, contents, _) {
    path == worklist_path(folder) or any each in build.bundles {
      path == bundle_path(folder, each.locale) and json.means(contents, each)
    }
  }

  claim if succeeds {
    every each in build.bundles {
      any io.save(path, contents, _) returned _ {
        path == bundle_path(folder, each.locale) and json.means(contents, each)
      }
    }
  }

  // A file is replaced or removed only once it has been looked at, and found to be no one else's.
  claim before io.save(path, _, _) {
    any owner_of(file, _) returned owner { file == path and owner != :someone_else }
  }

  claim before io.remove(path, _) {
    any owner_of_bundle(looked_in, tag) returned owner {
      path == bundle_path(looked_in, tag)
        and owner == :a_build
        and not build.bundles.any(each => each.locale == tag)
    }
  }

  claim if fails InTheWay(_) { io.save never called and io.remove never called }
  claim never uses files except [files.read, io.make_folders, io.lock, io.save, io.remove]

  io.make_folders(folder)
  _lock = io.lock("{folder}/")

  // Every name is checked first, so that a refusal changes nothing.
  for each in build.bundles {
    if owner_of_bundle(folder, each.locale) == :someone_else {
      fail InTheWay { name: "{each.locale}.json" }
    }
  }

  if owner_of_worklist(folder) == :someone_else { fail InTheWay { name: worklist_file } }

  for each in build.bundles { io.save(bundle_path(folder, each.locale), each.file_text()) }
  io.save(worklist_path(folder), worklist.file_text(build.sections))
  remove_old_bundles(folder, build.bundles)
}

// The bundle of a locale that has been dropped would go on shipping, with keys that are out of
// date.
fn remove_old_bundles(folder: Path, current: [Bundle]) -> List<Text> {
  var removed = List<Text>()
  for entry in io.list(folder) {
    tag = entry.name.strip_suffix(".json") else continue
    if entry.stat.kind != :file or not config.is_tag(tag) { continue }
    if current.any(each => each.locale == tag) { continue }
    if owner_of_bundle(folder, tag) == :a_build {
      io.remove(bundle_path(folder, tag))
      removed.push(tag)
    }
  }

  removed
}

type Owner = nobody | a_build | someone_else

fn owner_of_bundle(folder: Path, tag: Str) -> Owner {
  owner_of(bundle_path(folder, tag), contents => {
    found = json.decode_strict<Bundle>(contents) catch _ { return false }
    found.locale == tag
  })
}

fn owner_of_worklist(folder: Path) -> Owner {
  owner_of(worklist_path(folder), contents => contents.starts_with(worklist.heading))
}

fn owner_of(file: Path, is_ours: fn([u8]) -> Bool) -> Owner {
  // A name is free only if nothing at all has it, not even a link.
  claim if succeeds and result == :nobody { io.exists(file) returned false }

  if not io.exists(file) { return :nobody }

  // No build makes a link, and this is one that leads nowhere.
  contents = io.read(file) catch io.Error { reason: :missing, .. } { return :someone_else }
  if is_ours(contents) { :a_build } else { :someone_else }
}
