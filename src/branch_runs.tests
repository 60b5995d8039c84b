// Whole runs on translations whose branches are finished, or all but finished.
import server/scenarios
import ./runs { expect_summary, listed_problems, origins, with_project }
import ./sample_projects { Phrase, project_of }

const files = `{n, plural, one {# file} other {# files}}`

test "a blank plural form is passed over and listed" with scenarios {
  polish = `{n, plural, one {# plik} few {} many { } other {# pliku}}`
  with_project(project_of(["pl"], [Phrase("files", files, [polish])]), () => {
    expect_summary(["pl: 0 of 1 from its own translations, 1 broken"])
    expect origins("pl") == "en"
    expect listed_problems()
      == [`has a blank branch "few" for {n}`, `has a blank branch "many" for {n}`]
  })
}

test "a blank branch holds its group back" with scenarios {
  phrases = [
    Phrase("ask", `{g, select, female {Invite her?} other {Invite them?}}`, [
      `{g, select, female {Inviter cette amie ?} other {Inviter cet ami ?}}`,
      `{g, select, female {} other {Inviter cet ami?}}`,
    ]),
    Phrase("send", "Send email", ["Envoyer un e-mail", "Envoyer un courriel"]),
  ]
  with_project(project_of(["fr", "fr-CA"], phrases, group: "invite"), () => {
    expect_summary([
      "fr: 2 of 2 from its own translations",
      "fr-CA: 0 of 2 from its own translations, 1 broken, 1 held back by its group",
    ])
    expect origins("fr-CA") == "fr fr"
    expect listed_problems() == [`has a blank branch "female" for {g}`]
  })
}

const sent = `{n, plural, one {{who} sent # file} other {{who} sent # files}}`
const lost_who = `lacks the placeholder {who} in some branches`

test "a name that's lost from one branch is passed over and listed" with scenarios {
  french = `{n, plural, one {{who} a envoyé # fichier} other {a envoyé # fichiers}}`
  with_project(project_of(["fr"], [Phrase("sent", sent, [french])]), () => {
    expect_summary(["fr: 0 of 1 from its own translations, 1 broken"])
    expect origins("fr") == "en"
    expect listed_problems() == [lost_who]
  })
}

const suffixed = `{n} file{n, plural, one {} other {s}}`

test "only the branches that a language can take have to be finished" with scenarios {
  phrases = [
    Phrase("files", files, [
      `{n} fichier{n, plural, one {} other {s}}`,
      `{n, plural, one {} other {#件}}`,
    ]),
    Phrase("suffixed", suffixed, [
      `{n} fichier{n, plural, one {} other {s}}`,
      `{n}件{n, plural, other {}}`,
    ]),
    Phrase("sent", sent, [
      `{n, plural, =0 {Aucun fichier} one {{who} a envoyé # fichier} other {{who} a envoyé # fichiers}}`,
      `{n, plural, one {1件} other {{who}が#件送信}}`,
    ]),
  ]
  with_project(project_of(["fr", "ja"], phrases), () => {
    expect_summary([
      "fr: 1 of 3 from its own translations, 2 broken",
      "ja: 3 of 3 from its own translations",
    ])
    expect origins("fr") == "en fr en"
    expect listed_problems() == [`has a blank branch "one" for {n}`, lost_who]
  })
}

const has_files = `{g, select, `
  + `female {{n, plural, =0 {She has no files} one {She has # file} other {She has # files}}} `
  + `other {{n, plural, =0 {They have no files} one {They have # file} other {They have # files}}}}`

test "an =0 that's lost for one gender is passed over and listed" with scenarios {
  french = `{g, select, female {{n, plural, =0 {Elle n’a aucun fichier} one {Elle a # fichier} `
    + `other {Elle a # fichiers}}} other {{n, plural, one {Il a # fichier} other {Il a # fichiers}}}}`
  with_project(project_of(["fr"], [Phrase("has", has_files, [french])]), () => {
    expect_summary(["fr: 0 of 1 from its own translations, 1 broken"])
    expect origins("fr") == "en"
    expect listed_problems() == [`lacks the branch =0 for {n}`]
  })
}

const files_from = `{n, plural, =0 {No files} one {# file from {who}} other {# files from {who}}}`

test "a translation may arrange its branches in its own way" with scenarios {
  phrases = [
    Phrase("moved out", sent, [
      `{who} a envoyé {n, plural, =0 {zéro fichier} one {un fichier} other {# fichiers}}`,
    ]),
    Phrase("moved in", `{who} sent {n, plural, one {# file} other {# files}}`, [
      `{n, plural, one {{who} a envoyé # fichier} other {{who} a envoyé # fichiers}}`,
    ]),
    Phrase("kept", files_from, [
      `{n, plural, =0 {Aucun fichier} one {# fichier de {who}} other {# fichiers de {who}}}`,
    ]),
    Phrase("side by side", has_files, [
      `{g, select, female {Elle} other {Il}} `
        + `{n, plural, =0 {n’a aucun fichier} one {a # fichier} other {a # fichiers}}`,
    ]),
  ]
  with_project(project_of(["fr"], phrases), () => {
    expect_summary(["fr: 4 of 4 from its own translations"])
    expect listed_problems().is_empty()
  })
}

test "a name that's lost beside an =0 is passed over and listed" with scenarios {
  phrases = [
    Phrase("left out", files_from, [
      `{n, plural, =0 {Aucun fichier} one {# fichier de {who}} other {# fichiers}}`,
    ]),
    Phrase("quoted", files_from, [
      `{n, plural, =0 {Aucun fichier} one {# fichier de {who}} other {# fichiers d'{who} qu'on a}}`,
    ]),
    Phrase("own =1", files_from, [
      `{n, plural, =0 {Aucun fichier} =1 {Un fichier} one {# fichier de {who}} `
        + `other {# fichiers de {who}}}`,
    ]),
  ]
  with_project(project_of(["fr"], phrases), () => {
    expect_summary(["fr: 0 of 3 from its own translations, 3 broken"])
    expect listed_problems()
      == [lost_who, lost_who, "has an apostrophe that hides a brace or # (write '')", lost_who]
  })
}

const shared_list = `{g, select, female {{who} shared her list} male {{who} shared his list} `
  + `other {A list was shared}}`

const likes = `{n, plural, offset:1 =0 {No likes} =1 {{who} likes it} `
  + `one {{who} and {second} like it} other {{who} and # others like it}}`

test "a name that's lost under one label or =N is passed over and listed" with scenarios {
  phrases = [
    Phrase("shared", shared_list, [
      `{g, select, female {{who} a partagé sa liste} male {Il a partagé sa liste} `
        + `other {Une liste a été partagée}}`,
    ]),
    Phrase("likes", likes, [
      `{n, plural, offset:1 =0 {Personne} =1 {Une personne aime} `
        + `one {{who} et {second} aiment} other {{who} et # autres aiment}}`,
    ]),
  ]
  with_project(project_of(["fr"], phrases), () => {
    expect_summary(["fr: 0 of 2 from its own translations, 2 broken"])
    expect listed_problems() == [lost_who, lost_who]
  })
}

const she_has = `{g, select, female {{n, plural, one {She has # file} other {She has # files}}} `
  + `other {{n, plural, one {They have # file} other {They have # files}}}}`

test "a translation may keep its names and plurals in other branches" with scenarios {
  whose = `У {g, select, female {неё} other {них}}`
  phrases = [
    Phrase("from", files_from, [
      `{n, plural, =0 {Нет файлов} one {# файл от {who}} few {# файла от {who}} `
        + `many {# файлов от {who}} other {# файла от {who}}}`,
      `{who} : {n, plural, =0 {aucun fichier} one {un fichier} other {# fichiers}}`,
    ]),
    Phrase("likes", likes, [
      `{n, plural, offset:1 =0 {Никому} =1 {Нравится {who}} =2 {Нравится {who} и {second}} `
        + `one {Нравится {who} и ещё #} few {Нравится {who} и ещё #} `
        + `many {Нравится {who} и ещё #} other {Нравится {who} и ещё #}}`,
      `{n, plural, offset:1 =0 {Personne} =1 {{who} aime} `
        + `one {{who} et {second} aiment} other {{who} et # autres aiment}}`,
    ]),
    Phrase("has", she_has, [
      "\{n, plural, one \{{whose} # файл} few \{{whose} # файла} "
        + "many \{{whose} # файлов} other \{{whose} # файла}}",
      `{n, plural, one {Un fichier} other {{g, select, female {Elle a} other {Il a}} # fichiers}}`,
    ]),
  ]
  with_project(project_of(["ru", "fr"], phrases), () => {
    expect_summary(["ru: 3 of 3 from its own translations", "fr: 3 of 3 from its own translations"])
    expect listed_problems().is_empty()
  })
}

test "a whole plural that's lost from one branch is passed over and listed" with scenarios {
  folders =
    "\{a, plural, =0 \{No folders} one \{A folder of {files}} other \{# folders of {files}}}"
  phrases = [
    Phrase("has", she_has, [
      `{g, select, female {{n, plural, one {Elle a # fichier} other {Elle a # fichiers}}} `
        + `other {TODO}}`,
    ]),
    Phrase("folders", folders, [
      `{a, plural, =0 {Aucun dossier} `
        + `one {Un dossier de {n, plural, one {# fichier} other {# fichiers}}} other {# dossiers}}`,
    ]),
  ]
  with_project(project_of(["fr"], phrases), () => {
    expect_summary(["fr: 0 of 2 from its own translations, 2 broken"])
    lost_plural = `lacks the placeholder {n, plural} in some branches`
    expect listed_problems() == [lost_plural, lost_plural]
  })
}

test "a count or a name that's only where nobody sees it is passed over and listed" with scenarios {
  phrases = [
    Phrase("files", files, [
      `{n, plural, one {# file} other {ファイル}}`,
      `{n, plural, one {un fichier} few {} other {# fichiers}}`,
    ]),
    Phrase("sent", `{n, plural, one {{who} sent a file} other {# files}}`, [
      `{n, plural, =1 {{who}が1件送信} other {#件}}`,
      `{n, plural, one {un fichier} few {{who}} other {# fichiers}}`,
    ]),
  ]
  with_project(project_of(["ja", "fr"], phrases), () => {
    expect_summary([
      "ja: 1 of 2 from its own translations, 1 broken",
      "fr: 1 of 2 from its own translations, 1 broken",
    ])
    expect origins("ja") == "en ja" and origins("fr") == "fr en"
    expect listed_problems() == [
      `has the placeholder {n} only where it's never shown`,
      `has the placeholder {who} only where it's never shown`,
    ]
  })
}

test "a translation that can show nothing is passed over, unless its source can" with scenarios {
  phrases = [
    Phrase("suffixed", suffixed, [
      `{n, plural, one {} other {# fichiers}}`,
      `{n}件{n, plural, other {}}`,
    ]),
    Phrase("new", `{n, plural, =0 {} one {# new} other {# new}}`, [
      `{n, plural, =0 {} one {# nouveau} other {# nouveaux}}`,
      `{n, plural, =0 { } other {新着#件}}`,
    ]),
  ]
  with_project(project_of(["fr", "ja"], phrases), () => {
    expect_summary([
      "fr: 1 of 2 from its own translations, 1 broken",
      "ja: 2 of 2 from its own translations",
    ])
    expect origins("fr") == "en fr"
    expect listed_problems() == ["can show nothing at all"]
  })
}
