// Builds drawn projects, and compares all that a run prints and writes with run_model.tests.
import json { quote }
import random
import server/scenarios { CommandResult }
import ./drafts { Arm, Fork, Part, text_of }
import ./drawn_projects { draw_plan, with_drawn_project }
import ./run_model { Plan, needs, object_of }
import ./runs { built_file }

fn without_letters(parts: [Part]) -> List<Part> {
  parts.map(part => match part {
    :word(text) => :word(keep(text, c => c is not 'a'..='z'))
    :fork(fork) => :fork(Fork {
      ..fork,
      arms: fork.arms.map(arm => Arm { ..arm, parts: without_letters(arm.parts) }),
    })
    else => part
  })
}

fn keep(text: Str, is_kept: fn(Char) -> Bool) -> Text {
  text.char_list().filter(is_kept).map(c => "{c}").join("")
}

// Leaves out all that could be an accented letter, padding or a bracket.
fn unstretched(text: Str) -> Text {
  keep(text, c => Int(c) < 128 and c is not ' ' | '~' | '[' | ']')
}

fn expect_test_language(plan: Plan) {
  tag = "{plan.source.tag[..2]}-XA"
  written = json.parse(built_file("{tag}.json"))
  messages = plan.sources.map((key, source) => {
    text = written.at("messages").at(key).at("text").text()
    if plan.is_marked(key) {
      expect text == text_of(source.parts)
    } else {
      expect unstretched(text) == unstretched(text_of(without_letters(source.parts)))
    }

    (key, object_of([("text", quote(text)), ("locale", quote(plan.source.tag))]))
  })

  expect written.json() == object_of(
    [("locale", quote(tag))] + plan.rules(plan.source) + [("messages", object_of(messages))]
  )
}

test "a drawn project's bundles have the model's messages and conditions" (seed: u64)
    with scenarios {
  with_drawn_project(seed, (plan, result) => {
    expect result.exit_code == 0
    for locale in [plan.source] + plan.fallbacks.keys() {
      expect json.parse(built_file("{locale.tag}.json")).json() == plan.bundle(locale)
    }

    expect_test_language(plan)
  })
}

// No rule gives the order of most problems, so they're compared in alphabetical order.
fn with_problems_sorted(worklist: Str) -> List<Text> {
  lines = worklist.lines().map(line => "{line}")
  lines
    .chunks_by(line => line.starts_with("  problem: "))
    .flat_map(run => if run[0].starts_with("  problem: ") { run.sorted() } else { copy run })
}

test "a drawn project's summary and work list are the model's" (seed: u64) with scenarios {
  with_drawn_project(seed, (plan, result) => {
    summary = plan.fallbacks.map((locale, _) => plan.summary(locale) + "\n").join("")
    expect result == CommandResult {
      stdout: "{summary}Wrote {plan.fallbacks.size + 2} bundles and a work list.\n",
    }

    expect with_problems_sorted(built_file("worklist.txt")) == plan.worklist()
  })
}

// Otherwise the two tests above could pass without trying these.
test "the drawn projects have every need, and ship every kind of message from a fallback" {
  var rng = random.new(1), listed = "", from_fallbacks = ""
  for _ in 0..40 {
    plan = draw_plan(edit rng)
    listed += plan.worklist().join("\n")
    for locale, _ in plan.fallbacks {
      for key, _ in plan.sources {
        from = plan.origin(locale, key)
        if from != locale and from != plan.source {
          from_fallbacks += plan.versions[from][key].text()
        }
      }
    }
  }

  for need in needs { expect listed.contains(", 1 {need}") }
  for text in ["No longer in the source", "still shown", "not recorded", "can't be read"] {
    expect listed.contains(text)
  }

  for text in ["select ,", "selectordinal", "=0", "offset:"] {
    expect from_fallbacks.contains(text)
  }
}
