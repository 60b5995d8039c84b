# Reviews

## 2027-01-07, at 7c9b57e
One small bug, which stops the build and loses nothing. No lost data or slow input was found.

### What was tried
All of it was on the built program.
- 500 random projects with groups, marks and odd text (quotes, CR, NUL, a byte order mark). Each was
  built, exported, filled in, imported twice and built again, and compared with a separate model.
- Empty, mistyped and repeated JSON, wrong values of `translate`, and the edges of ICU's syntax.
- Links to the project, translations/, OUT and a bundle. OUT in or above the project. A sheet piped
  from an export into an import.
- 40 imports and 40 builds at once, and 60 imports sent a kill at different moments.
- 100,000 messages in one group, 300 locales, a 3 MB message and 99 levels: each under 2 seconds.
- The gaps that README.md and NOTES.md name.

### Bug: a date or number pattern with quoted text stops the build
- **Input:** `tmp/main app out`, with these files in app/:
  - locales.json: `{"source": "en", "plurals": {"en": {}}}`
  - messages.json: `{"sent": "Sent {d, date, MMM d 'at' h:mm}"}`
- **Right answer:** exit 0, with that text in en.json and the placeholder untouched in en-XA.json.
  README.md says that messages are ICU MessageFormat, with `date`, `time` and `number`, and
  apostrophes are how an ICU pattern holds literal letters. NOTES.md lists the parser's limits, and
  this isn't one. The same pattern without `'at'` builds. (There was no ICU here to compare with.)
- **What it did:** exit 1 and no bundles, with
  `bundles: messages.json: "sent" can't be read: expected }, at character 22`.
- `{n, number, #,##0.00 'kg'}` and `{d, time, h 'o''clock'}` are refused too. So are the plural
  branches `=1.5` and `=-1`, which ICU also allows, though they're rarer.

### For the owner to decide
Each was seen, and follows the rules as they're written, but could hurt a user.

These translations ship as finished, and aren't on the work list. 1 and 2 are for the source
`{n, plural, one {# file} other {# files}}`.
1. **The count is lost where it matters.** `{n, plural, one {# fichier} other {fichiers}}` has no
   number from 2 files up. `one {un fichier}` says "un fichier" for 0, since French `one` takes 0.
2. **A `#` is shown as it is.** `{n, plural, one {# fichier} other {{g, select, f {# fichiers à elle}
   other {# fichiers}}}}` shows "# fichiers", as `#` isn't the count inside a select. (Here the
   source has that select too, after its plural.)
3. **A name is lost from the form that had it.** For `one {One file} other {# files in {dir}}`,
   `one {Un fichier dans {dir}} other {# fichiers}` passes. So does losing a name that the source
   shows only for `female` with `=0`.
4. **`%s` and tags are lost.** `Salut` passes for `Hi %s <b>x</b>`.
5. **Nothing can be seen.** A message or branch that's only U+200B or U+FEFF doesn't count as blank.

And these:

6. **A marked message keeps its whole group in the source's language.** This is NOTES.md's open
   question. Sheets still ask for the group's other messages, which are never shown. Once they're
   translated, the work list says "held back by its group", without naming the marked message.
7. **Another script counts as the same language.** With zh-Hant falling back to zh, every Simplified
   message is "inherited", and `--export zh-Hant` has no rows unless it's given `--all`.
8. **Another project's sheet is imported** wherever a key matches and has no translation. A row for
   `title` with the source `Delete account` is "saved, but out of date" where `title` is `Inbox`,
   with exit 0. By default it then ships.
9. **A sheet that's cut short in its last cell is imported** with no warning, if that cell isn't
   quoted. `fr,s,Do not delete,,Ne pa`, with no line end, saves `Ne pa` as finished.
10. **A spreadsheet that turns a cell's LF into CRLF** makes a new translation of a multi-line
    source out of date at once.
11. **A date's pattern can't be translated.** `{d, date, d MMM}` is broken for `{d, date, MMM d}`, so
    French gets English order or the English message. Nor can a translation add `#` to a plural whose
    source doesn't show its count.
12. **A second project built into the same OUT** removes the first one's bundles. It does say so.

## 2027-01-07, at c695fc1
One more small bug, which refuses a good translation and says so. No lost data or slow input was
found. The bug above is still there, and ICU 72 does accept its `'at'`, `=1.5` and `=-1`.

### What was tried
All of it was on the built program, in places where the review above didn't look.
- 200,000 drawn and mistyped messages, compared with ICU 72's own parser. ICU parses all 54,154 that
  the program accepts, and finds the same syntax in their test language.
- ICU's plural and ordinal rules for 217 locales. All are read, and ICU agrees with all 700 of the
  work list's example numbers.
- 1,841 drawn translations with branches that shipped, in Arabic, French, Japanese and Russian, each
  formatted by ICU in 20 ways. 37 could lose a name or show nothing where the source can't. Each of
  those sources has two choices of one name, which README.md says count as independent.
- 220 builds and imports, each with one system call made to fail. No translation was lost, and none
  exited with 0 without doing its job.
- Sheets with a quoted header, stray quotes, CR line ends, 16,000 columns or a million empty rows.
  Repeated fields inside an entry, byte order marks, file names that aren't UTF-8, an editor's lock
  file, empty and relative paths, and a file's owner and mode after an import.
- 20,000 messages in 100 locales (5 seconds, 1.7 GB), and 300,000 broken plurals (7 seconds).

### Bug: a direction mark between branches makes a good translation broken
- **Input:** `tmp/main app out`, with these files in app/:
  - locales.json: `{"source": "en", "fallbacks": {"he": "en"}, "plurals": {"en": {}, "he": {"one": "i = 1 and v = 0"}}}`
  - messages.json: `{"files": "{n, plural, other {# files}}"}`
  - translations/he.json: `{"files": {"source": "{n, plural, other {# files}}", "text": "{n, plural, one {\u05d0}\u200e other {# \u05d1}}"}}`
- **Right answer:** he.json has the Hebrew. README.md says that messages are ICU MessageFormat, and
  ICU skips U+200E and U+200F in a message's syntax as it does a space. They're how a Hebrew or
  Arabic translator keeps the braces in order on screen. ICU 72 formats this text just as it does
  without the mark, and NOTES.md doesn't list this limit.
- **What it did:** shipped the English, and listed the translation as broken with
  `can't be read: expected a plural form, at character 20`. That character can't be seen, and the
  form after it is right. Without the mark, the Hebrew ships.
- An import refuses such a row, and such a source message stops the build. A mark beside a
  placeholder's name, as in `{\u200fname\u200e}`, is refused too.

### For the owner to decide
Each was seen, and could hurt a user. The numbers go on from the list above.

These ship as finished, and aren't on the work list:

13. **One blank branch in the source allows any in the translation.** For
    `{n, plural, =0 {} one {# error} other {# errors}}`, the unfinished
    `{n, plural, =0 {} one {# erreur} other {}}` shows nothing at all from 2 errors up.
14. **Two ordinary apostrophes hide a placeholder,** if it's also used elsewhere or is a count. For
    `{a} crashed. Restart {a}?`, ICU shows `{a} a planté. Relancer l'{a} aujourd'hui ?` as
    "App a planté. Relancer l{a} aujourdhui ?".
15. **A sheet that was saved in a Western code page** can have `?` for each Japanese letter. If the
    rest is ASCII it's still UTF-8, so `??` is saved as the translation of `Delete`.
16. **A spreadsheet's error is saved.** `#NAME?` passes for `+ Add`. README.md warns of formulas, but
    the import doesn't.
17. **A source's style isn't checked.** `{n, number, ::curency/EUR}` goes into every bundle, and ICU
    refuses to load it. ICU shows `{n, number, precent}` as " precent5".

And these:

18. **A translation that's typed over `current` is dropped.** With `translation` left blank, the row
    is "unchanged", and the import exits with 0.
19. **A translator can't mend a typo and send the same sheet again.** Once the first is imported,
    the mended row is refused as "changed since the sheet was made".
20. **Two slips in a project get no warning.** With the folder named translation/, every locale
    ships in English. Rules under `pt-TP`, for `pt-PT`, are ignored, so it gets those of `pt`.
21. **More of ICU and CLDR stops the build,** with a clear reason: the common
    `{n, plural, =1 {One file} other {# files}}` as an English source, a lone `}` as in `Bye :-}`,
    `{n, spellout}`, and the older way to write a rule, `n is 1`.
22. **If the summary can't be printed,** as on a full disk, a build or an import exits with 101, after
    it has saved its files. README.md doesn't give that code. An export exits with 3.
