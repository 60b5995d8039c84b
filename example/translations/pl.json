{
  "greeting": { "source": "Hello, {name}!", "text": "Cześć, {name}!" },
  "inbox.count": {
    "source": "{count, plural, one {# new email} other {# new emails}}",
    "text": "{count, plural, one {# nowy e-mail} other {# nowe e-maile}}"
  },
  "inbox.archive": { "source": "Archive", "text": "Archiwizuj" }
}
