// Loads a project's folder:
//
//     locales.json           the locales, their fallbacks and their plural rules
//     messages.json          the source messages
//     translations/fr.json   one locale's translations, if it has any yet
import io
import ./catalog { Catalog, Locale, Source, Translation, has_unmixed_groups, is_chain }
import ./config
import ./fit
import ./message_files
import ./project_rules

// `chains` has one chain for each locale but the source: that locale, and then its fallbacks.
// `unread_files` are the JSON files in translations/ that no locale claims.
pub data Project {
  catalog: Catalog,
  test_tag: Text,
  chains: List<List<Frozen<Locale>>>,
  unread_files: List<Text>,
}

// Whether each bundle has a name of its own, and each tag in a chain stands for one locale.
pub spec fn has_distinct_bundles(project: Project) -> Bool {
  project.test_tag != project.catalog.tag and every at, chain in project.chains {
    chain.size > 0
      and is_chain(project.catalog, chain)
      and chain[0].tag != project.test_tag
      and every other in project.chains[..at] { other.size > 0 and other[0].tag != chain[0].tag }
  }
}

// Returns none unless the tag is in `fallbacks`.
pub fn Project.chain_of(self, tag: Str) -> read List<Frozen<Locale>>? {
  @chains.first_where(chain => chain[0].tag == tag)
}

// `file` is relative to the project's folder.
pub data Mistake { file: Text, reason: Text }

const config_file = "locales.json"
const sources_file = "messages.json"

pub fn translations_folder(folder: Path) -> Path { "{folder}/translations" }

pub fn translations_file(folder: Path, tag: Str) -> Path {
  "{translations_folder(folder)}/{tag}.json"
}

pub fn load(folder: Path) -> Project {
  claim if succeeds { has_distinct_bundles(result) }
  claim if succeeds { has_unmixed_groups(result.catalog.sources) }
  claim if succeeds {
    every _, source in result.catalog.sources {
      fit.has_all_forms(source.message, result.catalog.grammar)
    }
  }

  // Going on without a file that couldn't be read would ship a whole locale in the wrong language.
  claim if succeeds { io.read never failed and io.list_names never failed }

  config_contents = io.read("{folder}/{config_file}")
  sources_contents = io.read("{folder}/{sources_file}")
  sources = message_files.parse_sources(sources_contents) catch e {
    fail Mistake { file: sources_file, reason: e.reason }
  }

  settings = config.parse(config_contents, needs_ordinals: catalog.uses_ordinals(sources)) catch e {
    fail Mistake { file: config_file, reason: e.reason }
  }

  {
    project_rules.check_forms(sources, settings.source_grammar)
    project_rules.check_groups(sources)
  } catch e {
    fail Mistake { file: sources_file, reason: e.reason }
  }

  // The limits in package.stet name this folder, so they'd let a link there lead anywhere.
  if not io.is_within(translations_folder(folder), folder) {
    fail io.error(translations_folder(folder), :denied)
  }

  var locales = Map<Text, Frozen<Locale>>()
  for target in settings.targets {
    invariant every tag, locale in locales { locale.tag == tag }

    translations = load_translations(folder, target.tag, sources)
    locales[target.tag] =
      Frozen.of(Locale { tag: target.tag, grammar: target.grammar, translations })
  }

  Project {
    catalog: Catalog {
      tag: settings.source_tag,
      grammar: settings.source_grammar,
      sources,
      out_of_date: settings.out_of_date,
    },
    test_tag: settings.test_tag,
    chains: settings.targets.map(target => target.chain.map(tag => locales[tag])),
    unread_files: find_unread_files(folder, locales.keys()),
  }
}

// A misnamed file, such as fr_CA.json, would otherwise look like a locale that nobody has started.
fn find_unread_files(folder: Path, tags: [Text]) -> List<Text> {
  if not io.exists(translations_folder(folder)) { return [] }

  names = io.list_names(translations_folder(folder))
  claimed = tags.map(tag => "{tag}.json")
  names.filter(name => name.lower_ascii().ends_with(".json") and not claimed.has(name))
}

// A damaged file stops the build. Skipping it would ship a whole locale in the wrong language.
fn load_translations(folder: Path, tag: Str, sources: Map<Text, Source>) -> Map<Text, Translation> {
  file = translations_file(folder, tag)
  if not io.exists(file) { return Map() }  // A link to nothing exists, and fails when it's read.

  parse_translations(io.read(file), tag, sources)
}

pub fn parse_translations(
  contents: [u8],
  tag: Str,
  sources: Map<Text, Source>,
) -> Map<Text, Translation> {
  message_files.parse_translations(contents, sources) catch e {
    fail Mistake { file: "translations/{tag}.json", reason: e.reason }
  }
}
