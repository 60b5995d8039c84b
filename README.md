# bundles

Builds a complete message bundle for each locale from partial translations. It also writes a padded,
accented test language, and a work list that shows translators what's missing or out of date. It
can send translators their work as [a spreadsheet](#sheets-for-translators), and take it back.

    stet build
    tmp/main example tmp/bundles

That reads the project in example/, and prints:

    fr: 5 of 5 from its own translations, 1 out of date
    fr-CA: 1 of 5 from its own translations, 1 missing, 1 inherited, 1 broken, 1 held back by its group
    pl: 1 of 5 from its own translations, 3 missing, 1 broken
    Wrote 5 bundles and a work list.

It exits with 0 even if translations are unfinished, with 1 for a mistake in the project, with 2 for
a wrong command line or a file that it can't read, and with 3 if it can't write the output.

## A project
**locales.json** names each locale's next fallback, and each language's plural rules in the syntax
of Unicode's CLDR. `other` is implied, so Japanese has `{}`. fr-CA has fr's rules unless it's listed.

```json
{
  "source": "en",
  "fallbacks": { "fr": "en", "fr-CA": "fr" },
  "plurals": { "en": { "one": "i = 1 and v = 0" }, "fr": { "one": "i = 0,1" } }
}
```

If a message uses `selectordinal`, add `"ordinals"` in the same form as `"plurals"`. To keep
out-of-date translations from shipping, add `"out_of_date": "pass_over"`.

**messages.json** has the source messages, in ICU MessageFormat: `{name}`, `number`, `date`, `time`,
`plural`, `selectordinal` and `select`. Messages with the same `group` always come from one locale.
A group that's null, empty or only white space is no group. A `note` is shown in the work list.

```json
{
  "inbox.count": "{count, plural, one {# new email} other {# new emails}}",
  "delete.question": { "text": "Delete this email?", "group": "delete" },
  "delete.cancel": { "text": "Keep it", "group": "delete", "note": "A button" }
}
```

In the style of a number, date or time, an apostrophe starts quoted text that runs to the next one,
and may hold braces, as in `{d, date, MMM d 'at' h:mm}`. With no next one, the message can't be read.
Quoted text is part of the placeholder, so a translation has to keep it. ICU also allows the branches
`=1.5` and `=-1`, and a lone `}`, but those are still refused.

Wherever the syntax allows a space, a source or a translation may have any that ICU does: U+0009 to
U+000D, U+0020, U+0085, U+2028, U+2029, and the direction marks U+200E and U+200F. They're no part of
a name, a type, a label or a style's ends, and the text ships as it's written.

**translations/fr.json** has as many of them as are done. `source` is the text that was translated,
and the translation is out of date once that differs from messages.json.

```json
{
  "delete.cancel": { "source": "Keep it", "text": "Le garder" }
}
```

A translation is passed over for the next fallback if it can't be read, has different placeholders,
or lacks one of its language's plural forms or one of the source's `=N` branches.

It's passed over if it has a **quotation**, in any branch, and its source has none. That's what an
apostrophe starts before a brace, or before a `#` that would be the count. So `l'{a} aujourd'hui`
would be shown as "l{a} aujourdhui", and has to be `l''{a}` or `l’{a}`. A deliberate quotation is
refused too where the source has none, and a slip can pass where it has one. A style's quoted text
isn't a quotation.

It's also passed over if one of its branches is unfinished:
- **A branch is empty, or only white space.** That's allowed if the source has a blank branch too, in
  a choice of the same name and type, as in `file{n, plural, one {} other {s}}`.
- **It can show nothing at all.** Some way through its branches shows only white space or nothing,
  and that isn't true of its source. Choices count as independent.
- **A placeholder is lost from a branch.** One that the source shows whichever branches are taken has
  to be shown by the translation whichever are taken, its own `=N` branches included. It may move
  into or out of the branches. Choices count as independent, even two of one name. The check is made
  again for each choice name and type, one at a time, given each of these values in both messages:
  - Each of the source's select labels. A select takes that branch, or `other` if it has none.
  - Each of the source's `=N`. A plural or selectordinal takes that branch, or any form if it has
    none.
  - Any other number. It may take any branch apart from the source's `=N`.
- **A plural or selectordinal is lost from a branch.** It counts as a placeholder in those checks, so
  if the source always comes to it, the translation has to. A select may be left out of a branch.
- **An `=N` is lost from one choice.** If all of the source's choices of one name and type have it,
  all of the translation's have to. If only some do, one of that name and type is enough.
- **A placeholder is only where it's never shown.** If the source has one where it can be shown, so
  must the translation. That includes counts, choices and `=N` branches.

These checks skip a branch for a plural form that its language doesn't use, and all that's in it, in
both the source and the translation. The checks on the whole message don't skip it.

They can't know what a translator meant. A deliberate blank is refused where the source has none, so
write `{n, plural, one {fichier} other {fichiers}}` and not `fichier{n, plural, one {} other {s}}`.
These limits remain too:
- A count may be left out of some branches, even by mistake, so that "un fichier" is right. That's
  any value whose name is also that of a plural or selectordinal.
- So may a placeholder that only some of the source's plural forms have.
- So may one that the source shows only for two values together, such as `female` with `=0`.
- A form is checked even if an `=N` takes all of its numbers.
- `%s` and `<b>` are words, so they may be lost, and the test language accents them.

## Messages that aren't translated
Mark a message that has to read the same everywhere, such as a product's name or an address, with
`"translate": false`. With `true` or `null` it's an ordinary message, and any other value is a mistake.

```json
{
  "app.name": { "text": "Postbox", "translate": false }
}
```

- Every bundle, the test language's too, has the source's text exactly, with the source's `locale`.
  That text has to pass the same checks as any source's.
- It's nowhere on the work list or a sheet, and a summary leaves it out of every count and the total.
- A translation of it is ignored, good or broken. That stays in its file, and counts again if the
  mark is removed.

A group always comes from one locale, so its messages have to be all marked or all unmarked. One
that has both is a mistake in the project, and the error names the group and a key of each kind.

## What it writes
- **fr-CA.json** and so on, one for each locale and one for the source. Under `messages`, each key
  has a `text` and the `locale` that it came from. Format the text by that locale's plural rules, or
  an English fallback in a French bundle will read "0 new email". They're under `plurals`.
- **en-XA.json**, the test language, in which `Hello, {name}!` is `[Ĥéļļó, {name}! ~~~~~ ~]`.
- **worklist.txt**, with a section for each locale, as in [the example's](test/example_worklist.txt).

Give each project an output folder of its own, since bundles there for other locales are removed.

## Sheets for translators
    tmp/main --export pl example > pl.csv
    tmp/main --import pl.csv example

A mistake in the project stops these as it does a build.

**`--export LOCALE`** prints a CSV sheet, in UTF-8 with a byte order mark. It has a row, in the
source's order, for each message that's missing, broken or out of date, and for the rest of its
group. With `--all`, every message has one. A message that's marked `"translate": false` never does.
A LOCALE that isn't in `fallbacks` exits with 2.

| Column | What it has |
|-|-|
| `locale`, `key` | Which translation the row is for |
| `status` | The work list's label, `inherited` or `done` |
| `group`, `note` | As in the work list |
| `forms` | The locale's forms for the source's `plural` and `selectordinal`, if it has them |
| `source`, `was`, `problems` | As in the work list, with one problem to a line |
| `current` | The locale's own text |
| `translation` | Nothing. The translator fills it in, or copies `current` there to confirm it |

Cells are written exactly, so open the sheet with its columns as text. Otherwise a spreadsheet may
take one that starts with `=`, `+`, `-` or `@` as a formula.

**`--import SHEET`** finds `locale`, `key`, `source`, `current` and `translation` by the header, and
ignores other columns. It accepts CRLF, and semicolons as separators if the first line has one and no
comma. It skips rows of empty cells, and trims nothing. The first of these that applies settles a row:
1. Its `translation` is blank: unchanged.
2. Its key has gone: refused, `no longer in the source`.
3. Its message is marked `"translate": false`: refused, `not to be translated`.
4. It would be broken, against today's source: refused, with each of the work list's problems.
5. The project already has this very text and `source`: unchanged.
6. The project's text (empty if missing) isn't `current`: refused, `changed since the sheet was made`.
7. Its `source` isn't today's, and the project's translation is up to date and unbroken: refused,
   `made from another source text`.
8. Otherwise it's saved, with the row's `source`.

It prints each reason for a refusal, and each row that's saved but out of date:

    "greeting": refused: changed since the sheet was made
    "inbox.send": saved, but out of date
    2 saved, 1 refused, 1 unchanged

If a row is saved, the locale's file is replaced in one step, or made. Its other entries keep their
values and order, new keys go last, and each entry starts a line.

It exits with 4 if a row was refused, though the others are saved, with 2 if it can't read a file,
and with 3 if it can't write one. It exits with 1, and changes nothing, if the sheet isn't UTF-8 or
CSV, lacks or repeats one of those five columns, has a row of another length, repeats a key, or has
two locales or one that isn't in `fallbacks`.

So does a sheet that has **lost its letters**, as Japanese does in a Western code page. That's one
that's all ASCII, with no byte order mark, in which a row has `??` in its `translation` and not in
its `source`. Letters that are lost singly aren't noticed. If a `??` is meant, save the sheet as
UTF-8 with a byte order mark.

## What's proved, and what's tested
The proofs hold for every project and sheet, as they were read. Reading them is only tested, and the
proofs don't rule out a crash.

**Bundles.** A build that exits with 0 has saved a bundle for the source, for each locale and for the
test language, each under its own name. This is proved of the JSON in those files:
- Every bundle has exactly the source's keys.
- Each message comes from the first locale of its chain that has a usable translation of it and of
  the rest of its group, or else from the source.
- A translation is usable if it fits, its message isn't marked `"translate": false`, and it's up to
  date where the project asks for that. It fits if it has just the source's placeholders, has the
  source's `=N` branches and its language's plural forms, has no quotation unless its source has one,
  and passes the checks for unfinished branches. That every quotation and unfinished branch is found
  is only tested.
- The messages of a group all come from one locale.
- No group has both marked and unmarked messages. So a locale ships its own usable translation unless
  it lacks one for an unmarked message of the same group.
- A marked message has the source's text and `locale` in every bundle, the test language's too.
- A bundle has the plural rules of the source and of each locale of its chain, each under its own
  tag. It has their ordinal rules too if a source message uses `selectordinal`.
- Whichever form those rules pick, each plural that's shipped has a branch for it.
- The test language changes only words. It keeps placeholders and branch labels as they're written,
  and neither adds nor removes a brace, a `#` or an apostrophe.

**Imports.** This is proved of the translations that are chosen to be saved. That the file then has
just those changes is only tested.
- With them in place, no message of any bundle comes from further down its chain than before.
- Each is its row's text, isn't blank, fits today's source, and is recorded as made from its row's
  `source`.
- Each replaces only the text that its row gave as `current`.
- None is for a marked message.
- None is from a sheet that has lost its letters, as that's described above.
- A row for an unmarked message is always chosen if it has today's `source`, the project's text as
  `current`, and a new text that fits and isn't blank.

**The work list.** This is proved of the work that's found. That worklist.txt, the summary and the
sheets then show it is only tested.
- A marked message never needs work. Any other does, unless its translation fits, is up to date and
  is the one shipped.
- Each gets the right label: broken, out of date or held back, or else one of missing and inherited.
- A translation is found to be no longer in the source just when its key has gone.

**Your files.** This is proved too:
- Nothing is written if a mistake was found in the project or the sheet, or a read of the project
  failed.
- A build looks at each file before it replaces or removes it, and leaves any that it takes for
  someone else's.
- An import saves only to its sheet's locale's file name, and only if it has found a row to save.

**Steps on the way.** So are these:
- Splitting a message into words and placeholders loses, repeats and moves none of its text.
- The checks on placeholders and plural forms cover every branch, however deep.
- A chain follows the fallbacks to the source, and has no locale twice.
- A language's rules are for just the forms that it lists, each with its own condition.

**Where the proofs stop.** The rest is only tested:
- Reading the project: its locales, messages, groups and marks, and which rules, chain and
  translations go with each locale. So is that every mistake is found, and nothing else is taken for
  one.
- Reading a message as ICU does: what's a word, a space, a quotation, a style, a placeholder or a
  blank branch, and when two placeholders are the same, as `{n, number}` and a plural's `{n}` are.
  Random messages are written out and read back, and the test language is also read by a second
  parser. Mistyped messages that are accepted have to fit ICU's grammar, and quote just when it says
  they do. Each of ICU's spaces is tried at every place in some messages.
- Finding a blank branch, a message that can show nothing, or a placeholder, plural or `=N` that's
  lost from some branches or never shown. Random translations are compared with a plain model that
  goes through every way to read them.
- Telling missing from inherited, and the reasons that the work list gives. Whole runs on random
  projects are compared with a plain model of every bundle, the summary and each line of the list.
- The test language's accents and the length of its padding.
- Telling a build's file from someone else's, and what's left after damaged input, disk faults or
  two builds at once.
- A sheet's rows and cells, reading all of one back, the rest of the rules that settle a row, and
  what an import prints. Exports and imports on random projects are compared with a plain model.
- That an import loses nothing if it's cut short or two run at once, and that it saves nothing
  through a link. Kills, power cuts, disk faults and races are simulated, and eight real imports are
  run at once.

That each branch that opens also closes is checked at run time, as the test language is made.

10,000 messages in 30 locales take about 1.5 seconds and 580 MB. Exporting or importing all of
one locale's takes under a second.
