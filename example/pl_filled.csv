locale,key,status,group,note,forms,source,was,problems,current,translation
pl,inbox.count,broken,,,plural: one few many other,"{count, plural, one {# new email} other {# new emails}}",,"lacks the plural form ""few"" for {count}, as for 2, 3, 4, 22, 23
lacks the plural form ""many"" for {count}, as for 0, 5, 6, 7, 8","{count, plural, one {# nowy e-mail} other {# nowe e-maile}}","{count, plural, one {# nowy e-mail} few {# nowe e-maile} other {# nowego e-maila}}"
pl,inbox.send,missing,,A button,,Send now,,,,Wyślij teraz
pl,delete.question,missing,delete,,,Delete this email?,,,,Usunąć ten e-mail?
pl,delete.cancel,missing,delete,,,Keep it,,,,Zachowaj
