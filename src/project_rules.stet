// The rules that a project's source messages have to keep, beyond being readable.
import json { quote }
import ./catalog { Source, has_unmixed_groups }
import ./fit
import ./plural_rules { Grammar }

pub data BrokenRule { reason: Text }

// Fails unless the source messages have all of their own language's plural forms.
pub fn check_forms(sources: Map<Text, Source>, grammar: Grammar) {
  claim succeeds == every _, source in sources { fit.has_all_forms(source.message, grammar) }

  for key, source in sources {
    faults = fit.form_faults(source.message, grammar)
    if faults.first() is some(fault) {
      fail BrokenRule { reason: "{quote(key)} {fault.explain(grammar)}" }
    }
  }
}

// A group comes from one language, so a verbatim message would keep the rest from being shown.
pub fn check_groups(sources: Map<Text, Source>) {
  claim succeeds == has_unmixed_groups(sources)

  var verbatim_key_of = Map<Text, Text>()
  for key, source in sources {
    invariant every group, each in verbatim_key_of {
      sources.get(each) is some(found) and found.is_verbatim and found.group == group
    }

    if source.is_verbatim and source.group is some(group) { verbatim_key_of[group] = key }
  }

  prove every _, source in sources {
    if source.is_verbatim and source.group is some(group) { verbatim_key_of.has(group) }
  }

  for key, source in sources {
    if not source.is_verbatim
        and source.group is some(group)
        and verbatim_key_of.get(group) is some(verbatim_key) {
      fail BrokenRule {
        reason: "the group {quote(group)} has {quote(verbatim_key)}, which is marked "
          + "\"translate\": false, and {quote(key)}, which isn't",
      }
    }
  }
}
