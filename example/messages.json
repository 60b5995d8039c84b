{
  "greeting": "Hello, {name}!",
  "inbox.count": "{count, plural, one {# new email} other {# new emails}}",
  "inbox.send": { "text": "Send now", "note": "A button" },
  "delete.question": { "text": "Delete this email?", "group": "delete" },
  "delete.cancel": { "text": "Keep it", "group": "delete" }
}
