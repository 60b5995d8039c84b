# Notes

## Open questions
- **Does an out-of-date translation ship?** The spec gives two reasons to pass a translation over,
  and age isn't one. So it ships if it still fits, and is on the work list. A project that would
  rather show the fallback sets `"out_of_date": "pass_over"`.
- **Are fr-CA and fr "the same language" for a group?** They're taken to be different, so a group
  never mixes their wording. To change one message of a group, fr-CA has to give all of them.
- **Can `=1` stand in for the plural form `one`?** It can't, even in English, since in many
  languages `one` is also for 0 or 21.

## Rules that must always hold
1. Every bundle has exactly the source's keys.
2. Nobody is shown a translation that has different placeholders or lacks a plural form.
3. Each message comes from the first locale of the fallback chain that can supply it.
4. The messages of one group always come from the same language.
5. The test language leaves placeholders untouched.
6. Whatever is missing, broken or out of date is on the work list.
7. A run never destroys a file that it didn't write, and a mistake in the project changes nothing.
