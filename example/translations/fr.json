{
  "greeting": { "source": "Hello, {name}!", "text": "Bonjour, {name} !" },
  "inbox.count": {
    "source": "{count, plural, one {# new email} other {# new emails}}",
    "text": "{count, plural, one {# nouvel e-mail} other {# nouveaux e-mails}}"
  },
  "inbox.send": { "source": "Send", "text": "Envoyer" },
  "delete.question": { "source": "Delete this email?", "text": "Supprimer cet e-mail ?" },
  "delete.cancel": { "source": "Keep it", "text": "Le garder" }
}
