// Reads locales.json, which has the locales, their fallbacks and their plural rules.
import json { Json }
import ./catalog { OutOfDate }
import ./plural_rules { Grammar, Rules }
import ./pseudo

// For each language, each form's condition.
type WrittenRules = Map<Text, Map<Text, Text>>

data Written is Json {
  source: Text,
  fallbacks: Map<Text, Text> = Map(),
  plurals: WrittenRules,
  ordinals: WrittenRules = Map(),
  out_of_date: OutOfDate = :ship,
}

// `chain` is the locale's own tag and then its fallbacks, without the source's.
pub data Target { tag: Text, grammar: Grammar, chain: List<Text> }

pub data Config {
  source_tag: Text,
  source_grammar: Grammar,
  test_tag: Text,
  targets: List<Target>,
  out_of_date: OutOfDate,
}

// Whether no locale comes twice in a chain or has two chains, and none has the source's tag or the
// test language's.
pub spec fn has_distinct_targets(config: Config) -> Bool {
  config.test_tag != config.source_tag
    and config.targets.all_distinct(target => target.tag)
    and every target in config.targets {
      target.tag != config.test_tag and target.has_chain_to(config.source_tag)
    }
}

spec fn Target.has_chain_to(self, source_tag: Str) -> Bool {
  @chain.first() == @tag and @chain.all_distinct(tag => tag) and not @chain.has(source_tag)
}

pub data BadConfig { reason: Text }

pub fn parse(contents: [u8], needs_ordinals: Bool) -> Config {
  claim if succeeds { has_distinct_targets(result) }

  written = json.decode_strict<Written>(contents) catch e {
    fail BadConfig { reason: e.public_message() }
  }

  written.check_tags()
  test_tag = pseudo.tag_for(language_of(written.source))
  if written.source == test_tag or written.fallbacks.has(test_tag) {
    fail BadConfig { reason: "{test_tag} is kept for the test language" }
  }

  if written.fallbacks.has(written.source) {
    fail BadConfig { reason: "{written.source} is the source, so it can't have a fallback" }
  }

  source_grammar = written.grammar_of(written.source, needs_ordinals)
  var targets = List<Target>()
  for at, tag in written.fallbacks.keys() {
    invariant targets.map(target => target.tag) == written.fallbacks.keys()[..at]

    grammar = written.grammar_of(tag, needs_ordinals)
    targets.push(Target { tag, grammar, chain: written.chain_of(tag) })
  }

  Config {
    source_tag: written.source,
    source_grammar,
    test_tag,
    targets,
    out_of_date: written.out_of_date,
  }
}

// "fr" for "fr-CA".
pub fn language_of(tag: Str) -> Str { tag.cut('-').0 }

// Only the usual spelling is allowed, so that no locale has two names, and each is a safe file
// name.
pub fn is_tag(tag: Str) -> Bool {
  var is_in_extension = false
  for at, part in tag.split('-').list() {
    is_word = part.bytes.all(byte => byte.is_letter())
    if at == 0 and not (is_word and 2 <= part.size <= 3) { return false }
    if not (1 <= part.size <= 8 and part.bytes.all(byte => byte.is_letter() or byte.is_digit())) {
      return false
    }

    if part.size == 1 { is_in_extension = true }
    capitals = if at == 0 or is_in_extension { 0 } else { capitals_in(part.size) }
    if part != part[..capitals].upper_ascii() + part[capitals..].lower_ascii() { return false }
  }

  true
}

table capitals_in(subtag_size: Size) -> Size {
  2    => 2  // a region, as in fr-CA
  4    => 1  // a script, as in zh-Hant
  else => 0
}

fn Written.check_tags(self) {
  for tag in [@source] + @fallbacks.keys() + @plurals.keys() + @ordinals.keys() {
    if not is_tag(tag) {
      fail BadConfig { reason: "{json.quote(tag)} isn't written like fr, fr-CA or zh-Hant-TW" }
    }
  }
}

fn Written.chain_of(self, tag: Str) -> List<Text> {
  // The chain follows the fallbacks all the way to the source, and visits no locale twice.
  claim if succeeds {
    result.first() == tag
      and result.all_distinct(each => each)
      and every at, each in result { @fallbacks.get(each) == (result.get(at + 1) else @source) }
  }

  claim if succeeds and not @fallbacks.has(@source) { not result.has(@source) }

  var chain: List<Text> = [tag]
  loop {
    last = chain[chain.size - 1]
    next = @fallbacks[last]
    if next == @source { return chain }
    if not @fallbacks.has(next) {
      fail BadConfig { reason: "{last} falls back to {json.quote(next)}, which isn't listed" }
    }

    if chain.has(next) {
      fail BadConfig { reason: "the fallbacks go in a circle: {chain.join(", ")}, {next}" }
    }

    chain.push(next)
  }
}

fn Written.grammar_of(self, tag: Str, needs_ordinals: Bool) -> Grammar {
  cardinal = find_rules("plurals", @plurals, tag)
    else fail BadConfig { reason: "plurals has no rules for {tag}" }

  ordinal = find_rules("ordinals", @ordinals, tag)
  if needs_ordinals and ordinal is none {
    fail BadConfig { reason: "ordinals has no rules for {tag}, and a message uses selectordinal" }
  }

  Grammar { cardinal, ordinal: ordinal else Rules.only_other() }
}

// Tries pt-PT and then pt. It doesn't follow fallbacks, which may be in another language.
fn find_rules(section: Str, rules: WrittenRules, tag: Str) -> Rules? {
  conditions = rules.get(tag) else {
    (shorter, some(_)) = tag.cut_last('-') else return none
    return find_rules(section, rules, shorter)
  }

  plural_rules.parse(conditions) catch e {
    fail BadConfig { reason: "{section}.{tag}: {e.reason}" }
  }
}
