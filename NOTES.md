# Notes

## Rules that must always hold
1. Every bundle has exactly the source's keys.
2. Nobody is shown a translation that has different placeholders, lacks a plural form, or has a
   quotation where its source has none. Whichever branches are taken, nobody is shown one with a
   blank branch, a lost placeholder, a lost plural or a lost `=N`, or one that shows nothing, as
   README.md describes them.
3. Each message comes from the first locale of the fallback chain that can supply it.
4. The messages of one group always come from the same locale. So to change one message of a group,
   fr-CA has to give all of them.
5. The test language leaves placeholders untouched.
6. Whatever is missing, broken or out of date is on the work list, a broken one with its reasons.
7. A message that's marked as not to be translated reads the same in every bundle and never needs
   work, whatever the translations hold.
8. No run loses anyone's work. A build never destroys a file that it didn't write. An import replaces
   only its own locale's translations, and only if a row is saved. It never loses one that its sheet
   didn't show, even if it's cut short or two run at once. A mistake in the project or the sheet
   changes nothing.
9. After an import, no message of any bundle comes from further down its chain than before.
10. A translation is saved as made from the text that its translator saw.
11. A direction mark where the syntax allows a space never breaks a translation.

## Other rules that a user would notice
**Messages**
- Names and labels are ASCII letters, digits and underscores. Choices nest up to 99 levels.
- As in ICU, `=0` has no space in it, a numbered placeholder is from `{0}` to `{32767}` with no
  leading zero, and `#` is the count only directly inside a plural.
- A quotation that never ends, as in `l'{name}`, makes the message unreadable.
- A space or a direction mark in the middle of a style is part of it.
- Blank means Unicode's white space, so a no-break space is blank, and a zero-width space or a
  direction mark isn't.

**Translations**
- A blank or null translation is missing, unless it's blank and so is its source.
- A translation with no `source`, which may be a bare string, is out of date.
- A placeholder's type, style and offset are part of it, and so are a select's labels. So a
  translation can't turn `{n}` into a plural. A plural's count may be `#`, `{n}` or `{n, number}`.
- A translation may have plural forms that its language doesn't use, and `=N` branches of its own.
  `=1` doesn't stand in for the plural form `one`, even in English.
- A source's quotation counts even in a branch that's never shown.
- A label or an `=N` that the source has only in a form which it never shows isn't one of its values.
- A name is a count if a plural or selectordinal that can be shown has it, in either message.

**The project's files**
- A source message that can't be read or lacks a plural form stops the build. So does any file with
  bad JSON, a repeated key or an unknown field, even in a marked message's translation.
- White space around a group's name is part of the name.
- A tag has to be spelled the usual way, as in fr-CA or zh-Hant-TW.
- A locale needn't have a file yet, but a link that leads nowhere stops the build. So does a link
  that leads out of the project, or one in translations/ that leads out of that folder.
- A JSON file in translations/ for no locale gets a warning.

**The work list**
- A message that's taken from another locale of the same language is "inherited", and the work list
  gives just its key. It's "missing" if the locale has translated others in its group.
- A translation of a key that the source no longer has is left out, and is on the work list.
- A blank branch is listed once for each name and label, and a lost placeholder once. If a blank
  branch is listed, "can show nothing at all" isn't. A quotation is listed once, after the other
  problems.
- A placeholder that's absent altogether is listed just as lacking. One that's only where it's never
  shown is listed as that, and not as lacking "in some branches".

**The output folder**
- The test language doubles text of up to 10 characters, and adds 10 or 40% to the rest, whichever is
  more. Each branch is padded for its own words. Its messages have the source's `locale`.
- A file in the output folder is replaced or removed only if it reads as that locale's bundle, or
  starts as a work list does. The folder can't be in translations/.
- Each file is replaced whole. A run that's cut short may leave some old, until the next run.

**Sheets**
- A mistake in the project is reported before one in LOCALE or the sheet.
- A sheet with a header and no rows imports nothing, and exits with 0.
- A sheet has lost its letters even if the row that shows it would be refused or unchanged. The
  error names the first such row's key.
- A row of empty cells is skipped whatever its length, even above the header. A column that an
  import ignores may be repeated.
- A quote in a cell that isn't quoted isn't CSV, and nor is a CR there with no LF after it. Line
  breaks in a quoted cell are kept as they are, so a `source` whose LF became CRLF isn't today's.
- An import won't save a file of translations that's a link, or that another locale's file links to.
  It exits with 3.
- An export that can't print its sheet exits with 3.
