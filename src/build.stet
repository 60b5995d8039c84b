// Works out all that a run writes.
import ./bundle { Bundle }
import ./project { Project, has_distinct_tags }
import ./worklist { Section }

pub data Build { bundles: List<Bundle>, sections: List<Section> }

pub fn Build.new(project: Project) -> Build {
  proved require has_distinct_tags(project)

  var build = Build { bundles: [bundle.for_locale(project.catalog, [])], sections: [] }
  for chain in project.chains {
    made = bundle.for_locale(project.catalog, chain)
    build.sections.push(worklist.section(project.catalog, chain[0], made.messages))
    build.bundles.push(made)
  }

  build.bundles.push(bundle.for_test_language(project.catalog, project.test_tag))
  build
}
