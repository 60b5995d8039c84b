# bundles

Builds a complete message bundle for each locale from partial translations. It also writes a padded,
accented test language, and a work list that shows translators what's missing or out of date.

    stet build
    tmp/main example tmp/bundles

That reads the project in example/, and prints:

    fr: 5 of 5 from its own translations, 1 out of date
    fr-CA: 1 of 5 from its own translations, 1 missing, 1 inherited, 1 broken, 1 held back by its group
    pl: 1 of 5 from its own translations, 3 missing, 1 broken
    Wrote 5 bundles and a work list.

It exits with 0 even if translations are unfinished, with 1 for a mistake in the project, with 2 for
a wrong command line or a file that it can't read, and with 3 if it can't write the output.

## A project
**locales.json** names each locale's next fallback, and each language's plural rules in the syntax
of Unicode's CLDR. `other` is implied, so Japanese has `{}`. fr-CA has fr's rules unless it's listed.

```json
{
  "source": "en",
  "fallbacks": { "fr": "en", "fr-CA": "fr" },
  "plurals": { "en": { "one": "i = 1 and v = 0" }, "fr": { "one": "i = 0,1" } }
}
```

If a message uses `selectordinal`, add `"ordinals"` in the same form as `"plurals"`. To keep
out-of-date translations from shipping, add `"out_of_date": "pass_over"`.

**messages.json** has the source messages, in ICU MessageFormat: `{name}`, `number`, `date`, `time`,
`plural`, `selectordinal` and `select`. Messages with the same `group` always come from one locale.
A `note` is shown in the work list.

```json
{
  "inbox.count": "{count, plural, one {# new email} other {# new emails}}",
  "delete.question": { "text": "Delete this email?", "group": "delete" },
  "delete.cancel": { "text": "Keep it", "group": "delete", "note": "A button" }
}
```

**translations/fr.json** has as many of them as are done. `source` is the text that was translated,
and the translation is out of date once that differs from messages.json.

```json
{
  "delete.cancel": { "source": "Keep it", "text": "Le garder" }
}
```

A translation is passed over for the next fallback if it can't be read, has different placeholders,
or lacks one of its language's plural forms or one of the source's `=N` branches.

It's also passed over if one of its branches is unfinished:
- **A branch is empty, or only white space.** That's allowed if the source has a blank branch too, in
  a choice of the same name and type, as in `file{n, plural, one {} other {s}}`.
- **A placeholder is lost from a branch.** One that the source shows whichever branches are taken has
  to be shown by the translation whichever are taken, its own `=N` branches included. It may move
  into or out of the branches. Choices count as independent, even two of one name.
- **An `=N` is lost from one choice.** If all of the source's choices of one name and type have it,
  all of the translation's have to. If only some do, one is enough.

These three checks skip a branch for a plural form that its language doesn't use, and all that's in
it, in both the source and the translation.

They can't know what a translator meant. A deliberate blank is refused where the source has none, so
write `{n, plural, one {fichier} other {fichiers}}` and not `fichier{n, plural, one {} other {s}}`.
And a count may still be left out of a branch, even by mistake: a placeholder whose name is also that
of a plural or selectordinal needn't be in every branch, so that "un fichier" is right.

## What it writes
- **fr-CA.json** and so on, one for each locale and one for the source. Under `messages`, each key
  has a `text` and the `locale` that it came from. Format the text by that locale's plural rules, or
  an English fallback in a French bundle will read "0 new email". They're under `plurals`.
- **en-XA.json**, the test language, in which `Hello, {name}!` is `[Ĥéļļó, {name}! ~~~~~ ~]`.
- **worklist.txt**, with a section for each locale, as in [the example's](test/example_worklist.txt).

Give each project an output folder of its own, since bundles there for other locales are removed.

## What's proved, and what's tested
These are proved for all messages, translations and chains, once they've been read:
- Every bundle, including the test language's, has exactly the source's keys.
- Each message is selected from the first locale of its chain that has a usable translation of it
  and of the rest of its group, or else from the source. Usable means that it has the source's
  placeholders and `=N` branches, and its language's plural forms, that none of the three checks
  finds an unfinished branch, and that it's up to date if the project asks for that.
- The messages selected for a group all come from one locale.
- The test language changes only words, and keeps placeholders and branch labels as they're written.
- A message is found to need work unless its translation fits, is up to date and is the one shipped.

What those three checks look at is only tested: which branches are blank, which ones a language can
show, which choices have one name and type or a given `=N`, and whether a placeholder is a count or
is always shown. Drawn translations are compared with a model that goes through every way to read
them.

The rest is only tested too: reading the files, splitting a message into words and placeholders and
joining it again, finding a locale's chain and plural forms, the work list's labels and wording, and
writing what was selected to the output. Whole runs are compared with a plain model, and tried with
damaged input, disk faults and two builds at once. The test language is read back by this program's
parser and by a second one.

10,000 messages in 30 locales take about 1.5 seconds and 570 MB.
