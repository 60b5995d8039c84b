# bundles

An app's translations are never all finished at once. This command takes the ones that you have, and
builds a complete message bundle for each locale. Where a translation is missing or broken, it uses
the next locale in a chain of fallbacks, such as Canadian French, then French, then English.

It also writes a padded, accented test language, and a work list that shows translators what's left
to do. It can send them that work as [a spreadsheet](#sheets-for-translators), and take it back. The
last section says [what's proved, and what's only tested](#whats-proved-and-whats-tested).

## Building bundles
These commands compile the program, and then build the project in example/ into tmp/bundles/:

    stet build
    tmp/main example tmp/bundles

The second one prints a summary:

    fr: 5 of 5 from its own translations, 1 out of date
    fr-CA: 1 of 5 from its own translations, 1 missing, 1 inherited, 1 broken, 1 held back by its group
    pl: 1 of 5 from its own translations, 3 missing, 1 broken
    Wrote 5 bundles and a work list.

It writes three kinds of file:
- **A bundle,** such as fr-CA.json, for each locale and for the source. Under `messages`, each key has
  a `text` and the `locale` that it came from. Your app should format the text by that locale's
  rules, which are under `plurals`. Otherwise an English fallback in a French bundle will read
  "0 new email".
- **The test language,** en-XA.json, in which `Hello, {name}!` is `[Ĥéļļó, {name}! ~~~~~ ~]`.
- **The work list,** worklist.txt, which has a section for each locale, as
  [the example's](test/example_worklist.txt) does.

Give each project an output folder of its own, since a build removes the bundles of other locales.

A build exits with 0 even if translations are unfinished. It exits with 1 for a mistake in the
project, with 2 for a wrong command line or a file that it can't read, and with 3 if it can't write
the output. Building 10,000 messages in 30 locales takes about 1.5 seconds and 570 MB.

## A project's files
**locales.json** names each locale's next fallback, and gives each language's plural rules in the
syntax of Unicode's CLDR. `other` is implied, so Japanese has `{}`. fr-CA has fr's rules unless it's
listed. If a message uses `selectordinal`, add `"ordinals"` in the same form as `"plurals"`.

```json
{
  "source": "en",
  "fallbacks": { "fr": "en", "fr-CA": "fr" },
  "plurals": { "en": { "one": "i = 1 and v = 0" }, "fr": { "one": "i = 0,1" } }
}
```

**messages.json** has the source messages, in [ICU MessageFormat](#the-syntax-of-a-message). Messages
with the same `group` always come from one locale. A group that's null, empty or only white space is
no group. A `note` is shown in the work list.

```json
{
  "inbox.count": "{count, plural, one {# new email} other {# new emails}}",
  "delete.question": { "text": "Delete this email?", "group": "delete" },
  "delete.cancel": { "text": "Keep it", "group": "delete", "note": "A button" },
  "app.name": { "text": "Postbox", "translate": false }
}
```

**translations/fr.json** has as many of the French translations as are done.

```json
{
  "delete.cancel": { "source": "Keep it", "text": "Le garder" }
}
```

`source` is the text that was translated, and the translation is out of date once that differs from
messages.json. It then goes on the work list, but it ships unless locales.json has
`"out_of_date": "pass_over"`. A translation that's [broken](#when-a-translation-is-broken) never ships.

### Messages that aren't translated
`"translate": false` marks a message that has to read the same everywhere, such as a product's name.
With `true` or `null` it's an ordinary message, and any other value is a mistake.
- Every bundle, the test language's too, has a marked message's text exactly, with the source's
  `locale`. That text has to pass the same checks as any source's.
- It's never on the work list or a sheet, and a summary leaves it out of every count and the total.
- A translation of it is ignored, whether it's good or broken. That stays in its file, and counts
  again if the mark is removed.
- A group's messages have to be all marked or all unmarked. A mixed group is a mistake in the
  project, and the error names the group and a key of each kind.

## Sheets for translators
This exports what's left to translate into Polish:

    tmp/main --export pl example > tmp/pl.csv

A translator fills in its last column. example/pl_filled.csv is that sheet as it came back, with one
slip. An import changes the project, so try it on a copy:

    cp -R example tmp/
    tmp/main --import example/pl_filled.csv tmp/example

The import saves the good rows, and says why it refused the other:

    "inbox.count": refused: lacks the plural form "many" for {count}, as for 0, 5, 6, 7, 8
    3 saved, 1 refused, 0 unchanged

A mistake in the project stops both commands, as it does a build. Exporting or importing 10,000
messages for one locale takes under a second.

### Exporting
`--export LOCALE` prints a CSV sheet, in UTF-8 with a byte order mark. It has a row, in the source's
order, for each message that's missing, broken or out of date, and for the rest of its group. With
`--all`, every unmarked message has one. It exits with 2 if LOCALE isn't in `fallbacks`.

| Column | What it has |
|-|-|
| `locale`, `key` | Which translation the row is for |
| `status` | The work list's label, `inherited` or `done` |
| `group`, `note` | As in the work list |
| `forms` | The locale's forms for the source's `plural` and `selectordinal`, if it has them |
| `source`, `was`, `problems` | As in the work list, with one problem to a line |
| `current` | The locale's own text |
| `translation` | Nothing. The translator fills it in, or copies `current` there to confirm it |

Cells are written exactly, so open the sheet with its columns as text. Otherwise a spreadsheet may
take one that starts with `=`, `+`, `-` or `@` as a formula.

### Importing
`--import SHEET` finds `locale`, `key`, `source`, `current` and `translation` by the header, and
ignores other columns. It accepts CRLF, and semicolons as separators if the first line has one and no
comma. It skips rows of empty cells, and trims nothing. The first of these that applies settles a row:
1. If its `translation` is blank, it's unchanged.
2. If its key has gone, it's refused as `no longer in the source`.
3. If its message is marked, it's refused as `not to be translated`.
4. If it would be broken against today's source, it's refused with each of the work list's problems.
5. If the project already has this very text and `source`, it's unchanged.
6. If the project's text (empty if missing) isn't `current`, it's refused as
   `changed since the sheet was made`.
7. If its `source` isn't today's, and the project's translation is up to date and unbroken, it's
   refused as `made from another source text`.
8. Otherwise it's saved, with the row's `source`. If that isn't today's, the row is printed as
   `saved, but out of date`.

If a row is saved, the locale's file is made, or replaced in one step. Its other entries keep their
values and order, new keys go last, and each entry starts a line.

An import exits with 4 if a row was refused, though the others are saved. It exits with 2 if it can't
read a file, and with 3 if it can't write one. It exits with 1, and changes nothing, if the sheet:
- isn't UTF-8 or CSV, lacks or repeats one of those five columns, or has a row of another length.
- repeats a key, has two locales, or has one that isn't in `fallbacks`.
- has **lost its letters**, as Japanese does in a Western code page. Such a sheet is all ASCII, with
  no byte order mark, and has a row with `??` in its `translation` and not in its `source`. Letters
  that are lost singly aren't noticed. If a `??` is meant, save the sheet as UTF-8 with a byte order
  mark.

## The syntax of a message
A message may use `{name}`, `number`, `date`, `time`, `plural`, `selectordinal` and `select`. The last
three are called choices. Unlike ICU, the program refuses a lone `}`, and the branches `=1.5` and
`=-1`.

In the style of a number, date or time, an apostrophe starts quoted text that runs to the next one,
as in `{d, date, MMM d 'at' h:mm}`. With no next one, the message can't be read. Quoted text may hold
braces. It's part of the placeholder, so a translation has to keep it.

Wherever the syntax allows a space, a source or a translation may have any that ICU does: U+0009 to
U+000D, U+0020, U+0085, U+2028, U+2029, and the direction marks U+200E and U+200F. They're no part of
a name, a type, a label or a style's ends, and the text ships as it's written.

## When a translation is broken
A broken translation is passed over for the next fallback, and the work list says what's wrong with
it. It's broken if it can't be read, has different placeholders, or lacks one of its language's plural
forms or one of the source's `=N` branches. Those checks count every branch.

It's also broken if it has a **quotation**, in any branch, and its source has none. An apostrophe
starts one before a brace, or before a `#` that would be the count. So `l'{a} aujourd'hui` would be
shown as "l{a} aujourdhui", and has to be `l''{a}` or `l’{a}`. A deliberate quotation is refused too
where the source has none, and a slip can pass where it has one. A style's quoted text isn't a
quotation.

### Unfinished branches
Each of these breaks a translation too. In both the source and the translation, they skip a branch
for a plural form that its language doesn't use, and all that's in it.
- **A branch is empty, or only white space.** That's allowed if the source has a blank branch too, in
  a choice of the same name and type, as in `file{n, plural, one {} other {s}}`.
- **It can show nothing at all.** Some way through its branches shows only white space or nothing,
  and that isn't true of its source. Choices count as independent.
- **A placeholder is lost from a branch.** If the source shows one whichever branches are taken, so
  must the translation, even in its own `=N` branches. It may move into or out of the branches.
  Choices count as independent, even two of one name. The check is then repeated for each name and
  type of choice, one at a time, with each of these values given to both messages:
  - For each of the source's select labels, a select takes that branch, or `other` if it has none.
  - For each of the source's `=N`, a plural or selectordinal takes that branch, or any form if it has
    none.
  - For any other number, it may take any branch apart from the source's `=N`.
- **A plural or selectordinal is lost from a branch.** It counts as a placeholder in those checks, so
  if the source always comes to it, the translation has to. A select may be left out of a branch.
- **An `=N` is lost from one choice.** If all of the source's choices of one name and type have it,
  all of the translation's have to. If only some do, one of that name and type is enough.
- **A placeholder is only where it's never shown.** If the source has one where it can be shown, so
  must the translation. That includes counts, choices and `=N` branches.

### What the checks can't tell
The checks can't know what a translator meant, so they have these limits:
- A deliberate blank is refused where the source has none. Write
  `{n, plural, one {fichier} other {fichiers}}`, and not `fichier{n, plural, one {} other {s}}`.
- A count may be left out of some branches, even by mistake, so that "un fichier" is right. A count is
  any value whose name is also that of a plural or selectordinal.
- A placeholder may be left out too if only some of the source's plural forms have it, or if the
  source shows it only for two values together, such as `female` with `=0`.
- A form is checked even if an `=N` takes all of its numbers.
- `%s` and `<b>` are words, so they may be lost, and the test language accents them.

## What's proved, and what's tested
The proofs hold for every project and sheet, as they were read. Reading them is only tested, and the
proofs don't rule out a crash. `stet prove` checks the proofs, and `stet test --scripts` runs the tests.

### Proved
**Bundles.** A build that exits with 0 has saved a bundle for the source, for each locale and for the
test language, each under its own name. This is proved of the JSON in those files:
- Every bundle has exactly the source's keys.
- Each message comes from the first locale of its chain that has a usable translation of it and of
  the rest of its group, or else from the source.
- A translation is usable if it fits, its message isn't marked, and it's up to date where the project
  asks for that. It fits if it has just the source's placeholders, has the source's `=N` branches and
  its language's plural forms, has no quotation unless its source has one, and passes the checks for
  unfinished branches. That every quotation and unfinished branch is found is only tested.
- The messages of a group all come from one locale.
- No group has both marked and unmarked messages. So a locale ships its own usable translation unless
  it lacks one for an unmarked message of the same group.
- A marked message has the source's text and `locale` in every bundle, the test language's too.
- A bundle has the plural rules of the source and of each locale of its chain, each under its own
  tag. It has their ordinal rules too if a source message uses `selectordinal`.
- Whichever form those rules pick, each plural that's shipped has a branch for it.
- The test language changes only words. It keeps placeholders and branch labels as they're written,
  and neither adds nor removes a brace, a `#` or an apostrophe.

**Imports.** This is proved of the translations that are chosen to be saved. That the file then has
just those changes is only tested.
- With them in place, no message of any bundle comes from further down its chain than before.
- Each is its row's text, isn't blank, fits today's source, and is recorded as made from its row's
  `source`. Each replaces only the text that its row gave as `current`.
- None is for a marked message, or from a sheet that has lost its letters, as that's described above.
- A row for an unmarked message is always chosen if it has today's `source`, the project's text as
  `current`, and a new text that fits and isn't blank.

**The work list.** This is proved of the work that's found. That worklist.txt, the summary and the
sheets then show it is only tested.
- A marked message never needs work. Any other does, unless its translation fits, is up to date and
  is the one shipped.
- Each gets the right label: broken, out of date or held back, or else one of missing and inherited.
- A translation is found to be no longer in the source just when its key has gone.

**Your files.**
- Nothing is written if a mistake was found in the project or the sheet, or a read of the project
  failed.
- A build looks at each file before it replaces or removes it, and leaves any that it takes for
  someone else's.
- An import saves only to its sheet's locale's file name, and only if it has found a row to save.

**Steps on the way.**
- Splitting a message into words and placeholders loses, repeats and moves none of its text.
- The checks on placeholders and plural forms cover every branch, however deep.
- A chain follows the fallbacks to the source, and has no locale twice.
- A language's rules are for just the forms that it lists, each with its own condition.

### Only tested
- **Reading a project.** Tests cover its locales, messages, groups and marks, and which rules, chain
  and translations go with each locale. They check that every mistake is found, and that nothing else
  is taken for one.
- **Reading a message as ICU does.** This decides what's a word, a space, a quotation, a style, a
  placeholder or a blank branch, and when two placeholders are the same, as `{n, number}` and a
  plural's `{n}` are. Random messages are written out and read back, and a second parser reads the
  test language. Mistyped messages that are accepted have to fit ICU's grammar, and quote just when
  it says they do. Each of ICU's spaces is tried at every place in some messages.
- **Finding unfinished branches.** Random translations are compared with
  [a plain model](src/reading_model.tests) that goes through every way to read them.
- **The work list's reasons, and telling missing from inherited.** Whole runs on random projects are
  compared with [a plain model](src/run_model.tests) of every bundle, the summary and each line of the
  list.
- **The test language's look.** Tests check its accents and the length of its padding.
- **The output folder.** Tests cover telling a build's file from someone else's, and what's left after
  damaged input, disk faults or two builds at once.
- **Sheets.** Exports and imports on random projects are compared with a plain model. That covers a
  sheet's rows and cells, reading all of one back, the rest of the rules that settle a row, and what
  an import prints.
- **Saving an import.** Tests check that it loses nothing if it's cut short or two run at once, and
  saves nothing through a link. They simulate kills, power cuts, disk faults and races, and run eight
  real imports at once.

That each branch that opens also closes is checked at run time, as the test language is made.
