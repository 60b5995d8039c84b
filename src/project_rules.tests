import ./message_files { parse_sources }
import ./samples { czech, french }

test "a source message has to have its language's plural forms" {
  sources = parse_sources(`{"a": "{n, plural, one {#} other {#}}"}`)
  check_forms(sources, french())
  expect check_forms(sources, czech()) fails BrokenRule {
    reason: `"a" lacks the plural form "few" for {n}, as for 2, 3, 4`,
  }
}
