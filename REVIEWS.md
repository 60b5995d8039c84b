# Reviews

## 2027-01-07, at 7c9b57e
One small bug, which stops the build and loses nothing. No lost data or slow input was found.

### What was tried
All of it was on the built program.
- 500 random projects with groups, marks and odd text (quotes, CR, NUL, a byte order mark). Each was
  built, exported, filled in, imported twice and built again, and compared with a separate model.
- Empty, mistyped and repeated JSON, wrong values of `translate`, and the edges of ICU's syntax.
- Links to the project, translations/, OUT and a bundle. OUT in or above the project. A sheet piped
  from an export into an import.
- 40 imports and 40 builds at once, and 60 imports sent a kill at different moments.
- 100,000 messages in one group, 300 locales, a 3 MB message and 99 levels: each under 2 seconds.
- The gaps that README.md and NOTES.md name.

### Bug: a date or number pattern with quoted text stops the build
- **Input:** `tmp/main app out`, with these files in app/:
  - locales.json: `{"source": "en", "plurals": {"en": {}}}`
  - messages.json: `{"sent": "Sent {d, date, MMM d 'at' h:mm}"}`
- **Right answer:** exit 0, with that text in en.json and the placeholder untouched in en-XA.json.
  README.md says that messages are ICU MessageFormat, with `date`, `time` and `number`, and
  apostrophes are how an ICU pattern holds literal letters. NOTES.md lists the parser's limits, and
  this isn't one. The same pattern without `'at'` builds. (There was no ICU here to compare with.)
- **What it did:** exit 1 and no bundles, with
  `bundles: messages.json: "sent" can't be read: expected }, at character 22`.
- `{n, number, #,##0.00 'kg'}` and `{d, time, h 'o''clock'}` are refused too. So are the plural
  branches `=1.5` and `=-1`, which ICU also allows, though they're rarer.

### For the owner to decide
Each was seen, and follows the rules as they're written, but could hurt a user.

These translations ship as finished, and aren't on the work list. 1 and 2 are for the source
`{n, plural, one {# file} other {# files}}`.
1. **The count is lost where it matters.** `{n, plural, one {# fichier} other {fichiers}}` has no
   number from 2 files up. `one {un fichier}` says "un fichier" for 0, since French `one` takes 0.
2. **A `#` is shown as it is.** `{n, plural, one {# fichier} other {{g, select, f {# fichiers à elle}
   other {# fichiers}}}}` shows "# fichiers", as `#` isn't the count inside a select. (Here the
   source has that select too, after its plural.)
3. **A name is lost from the form that had it.** For `one {One file} other {# files in {dir}}`,
   `one {Un fichier dans {dir}} other {# fichiers}` passes. So does losing a name that the source
   shows only for `female` with `=0`.
4. **`%s` and tags are lost.** `Salut` passes for `Hi %s <b>x</b>`.
5. **Nothing can be seen.** A message or branch that's only U+200B or U+FEFF doesn't count as blank.

And these:

6. **A marked message keeps its whole group in the source's language.** This is NOTES.md's open
   question. Sheets still ask for the group's other messages, which are never shown. Once they're
   translated, the work list says "held back by its group", without naming the marked message.
7. **Another script counts as the same language.** With zh-Hant falling back to zh, every Simplified
   message is "inherited", and `--export zh-Hant` has no rows unless it's given `--all`.
8. **Another project's sheet is imported** wherever a key matches and has no translation. A row for
   `title` with the source `Delete account` is "saved, but out of date" where `title` is `Inbox`,
   with exit 0. By default it then ships.
9. **A sheet that's cut short in its last cell is imported** with no warning, if that cell isn't
   quoted. `fr,s,Do not delete,,Ne pa`, with no line end, saves `Ne pa` as finished.
10. **A spreadsheet that turns a cell's LF into CRLF** makes a new translation of a multi-line
    source out of date at once.
11. **A date's pattern can't be translated.** `{d, date, d MMM}` is broken for `{d, date, MMM d}`, so
    French gets English order or the English message. Nor can a translation add `#` to a plural whose
    source doesn't show its count.
12. **A second project built into the same OUT** removes the first one's bundles. It does say so.
