// Works out all that a run writes.
import ./bundle { Bundle }
import ./project { Project, has_distinct_bundles }
import ./worklist { Section }

pub data Build { bundles: List<Bundle>, sections: List<Section> }

// Whether there's the right bundle for the source, then for each locale, and then for the test
// language.
pub spec fn Build.has_bundles_of(self, project: Project) -> Bool {
  @bundles.size == project.chains.size + 2
    and @bundles[0].is_for(project.catalog, [])
    and (every at, chain in project.chains { @bundles[at + 1].is_for(project.catalog, chain) })
    and @bundles[project.chains.size + 1].is_test_language(project.catalog, project.test_tag)
}

pub fn Build.new(project: Project) -> Build {
  proved require has_distinct_bundles(project)
  claim result.has_bundles_of(project)
  claim result.bundles.all_distinct(each => each.locale)

  var build = Build { bundles: [bundle.for_locale(project.catalog, [])], sections: [] }
  for at, chain in project.chains {
    invariant build.bundles.size == at + 1 and build.bundles[0].is_for(project.catalog, [])
    invariant every i in 1..=at { build.bundles[i].locale == project.chains[i - 1][0].tag }

    made = bundle.for_locale(project.catalog, chain)
    build.sections.push(worklist.section(project.catalog, chain[0], made.messages))
    build.bundles.push(made)
  }

  build.bundles.push(bundle.for_test_language(project.catalog, project.test_tag))
  build
}
