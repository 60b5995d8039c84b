Work list for translators. Each build replaces this file.

== fr: 5 of 5 from its own translations, 1 out of date

"inbox.send": out of date (still shown)
  source:  "Send now"
  note:    "A button"
  was:     "Send"
  text:    "Envoyer"

== fr-CA: 1 of 5 from its own translations, 1 missing, 1 inherited, 1 broken, 1 held back by its group

"greeting": broken (fr is shown instead)
  source:  "Hello, {name}!"
  text:    "Allô, {nom}!"
  problem: lacks the placeholder {name}
  problem: has the placeholder {nom}, which the source doesn't

"delete.question": held back by its group (fr is shown instead)
  source:  "Delete this email?"
  group:   "delete"
  text:    "Supprimer ce courriel?"

"delete.cancel": missing (fr is shown instead)
  source:  "Keep it"
  group:   "delete"

Taken from another locale of the same language, which may be enough:
  "inbox.send"

== pl: 1 of 5 from its own translations, 3 missing, 1 broken

"inbox.count": broken (en is shown instead)
  source:  "{count, plural, one {# new email} other {# new emails}}"
  text:    "{count, plural, one {# nowy e-mail} other {# nowe e-maile}}"
  problem: lacks the plural form "few" for {count}, as for 2, 3, 4, 22, 23
  problem: lacks the plural form "many" for {count}, as for 0, 5, 6, 7, 8

"inbox.send": missing (en is shown instead)
  source:  "Send now"
  note:    "A button"

"delete.question": missing (en is shown instead)
  source:  "Delete this email?"
  group:   "delete"

"delete.cancel": missing (en is shown instead)
  source:  "Keep it"
  group:   "delete"

No longer in the source:
  "inbox.archive"
