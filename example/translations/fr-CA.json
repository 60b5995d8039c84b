{
  "greeting": { "source": "Hello, {name}!", "text": "Allô, {nom}!" },
  "inbox.count": {
    "source": "{count, plural, one {# new email} other {# new emails}}",
    "text": "{count, plural, one {# nouveau courriel} other {# nouveaux courriels}}"
  },
  "delete.question": { "source": "Delete this email?", "text": "Supprimer ce courriel?" }
}
