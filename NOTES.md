# Notes

## Rules that must always hold
1. A manual never gets a picture with outdated wording: every message that it shows has the same
   text in the requested release. The one exception is a stopgap, for a builder who asks for it.
   Nor does a manual get a superseded picture.
2. A manual gets the best picture there is: its own language's if one is current, and otherwise
   that of the nearest language along its chain.
3. A substitute is always labeled with its real language.
4. A fallback chain never loops.
5. Only a language's team can add, replace or remove its pictures, and only coordinators can change
   anything else.
6. A team's retake list has just the figures that lack a current picture of its own, with the most
   pages first. So a figure whose own pictures are all outdated or superseded is on it.
7. An upload that was acknowledged is never lost, and one that wasn't is saved whole or not at all.
8. Unless the translator confirms it, sending a stored file again never makes it current in that
   upload's release, where it wasn't before.
9. A stopgap never passes for current. It's never offered in place of a current picture, is always
   labeled as a stopgap with its real language, and never takes a figure off a retake list.
10. A barred or superseded picture is never a stopgap, and only coordinators change what's barred.
11. A figure is left with neither picture nor stopgap only when nothing along its chain is current
    or qualifies.
12. Adding a language never changes a fallback that another language already has.
13. A request that's refused adds no language and changes no fallback.
14. Adding a release never changes the order of the others, or what their manuals get.
15. An administrator is only dismissed by a later one.
16. No account is deleted without its password.
17. A stopgap never has a change in a message that's barred by a release after its own, up to the
    requested one.

## Other rules that a user would notice
- Texts are compared byte for byte, and a substitute is judged by its own language's table.
- A table has to give the text that the desktop displays, even where that's the source text. A
  message that's missing from a table is never "the same".
- When nothing along the chain is current, the figure is reported as missing, and only a stopgap can
  be served.
- A picture's changes in a release are the messages that it shows whose text there is different or
  missing. So in a release that has no table for its language, they all are.
- A picture qualifies as a stopgap if it was taken in the requested release or earlier, and is neither
  superseded nor barred there. The first language along the chain that has one supplies it. Among
  that language's, the fewest changes win, and then the latest release.
- A release bars a picture if it's no earlier than the picture's and no later than the requested one,
  and its list has an id that's among the picture's changes in the requested release. If the picture
  was taken in the barring release, the id has to be among its changes there too. Bars only affect
  stopgaps.
- A barred id needn't be in any table, so a misspelled one is accepted and bars nothing.
- A manifest's `url` keeps giving its file after a table is corrected or the picture is barred, so a
  build gets just what its manifest listed.
- Only a figure's download with `stopgap=true` has a `Picture-Status`. With `stopgap=false` or by a
  `url` there's none.
- A picture is taken to show what its release's table says when its upload ends. A later
  correction to that table outdates it, but one during the upload doesn't.
- A team has one picture of a figure for each release. Among those that are current, a release
  prefers its own, then the latest earlier one, then the next later one. So a picture is carried
  backward, as its language's last choice. That takes the figure off the earlier release's retake
  list, and only `taken_in` shows it.
- A new release goes right after the one that its `after` names, or else last. Every rule about
  earlier and later follows that order, and never the names. A name that's taken, or one release too
  many, is refused before an unknown `after`. An `after` that can't be a name gets 400.
- Of two teammates' uploads, the later wins. `If-Match` and `If-None-Match` are ignored on every
  change.
- A replacement can't be undone, so a picture that's sent to the wrong release destroys the one there.
- Only a picture's first bytes are looked at, so a file that was cut short is accepted and served.
- A picture is refused unless its figure is in that release's pages, and its messages are in that
  release's table. It stays if they're dropped later.
- A picture's upload is refused if its query has any parameter but `message`, `textless` and
  `confirm`, since a misspelled one would lose a message. So is a removal with any but `sha256`.
  Other routes ignore a parameter that they don't know.
- Every other refusal of an upload comes before `outdated_file`, and `confirm` gets past only that
  one. It takes the values that `textless` does, and is harmless where it isn't needed.
- While one copy of a file is current, it may be sent again with any messages, since that's how a
  translator corrects the list. Leaving one out can make the file current in another release, with no
  `confirm`, even if that one has reworded or barred the message.
- A textless picture is current in every release where it isn't superseded.
- A picture supersedes another even if it's outdated or superseded itself, until it's removed or
  replaced. One that shows the same messages, or fewer, supersedes nothing. Only ids are compared.
- A superseded picture's retake has the `reason` that an outdated one's would.
- A message's text can't be empty, since that's how gettext marks one as untranslated.
- The pages that a retake affects are the distinct pages of that release's manual that use the
  figure. Pages in other languages that borrow the picture aren't counted.
- Retakes that affect as many pages are in the order of their names.
- Each language has one team and at most one fallback.
- A language's base is the existing language with the longest tag that's left when whole parts are
  dropped from the end of its own. One that's added with no fallback falls back on its base, if any.
- A new language adopts each one that has no fallback and whose base it now is, even if a coordinator
  deleted that fallback. One that has a fallback keeps it, so adding zh, zh-Hant-TW and zh-Hant in that
  order leaves zh-Hant-TW on zh.
- Where an adoption would loop, the language is added with its own fallback, and only that adoption
  is left out. That's the language that its chain ends at, which stays without a fallback.
- Those links are only made when a language is added, and are then like any other fallback. Neither
  a restart nor deleting a fallback makes one.
- Anyone may read, even about releases that aren't out yet.
- Anyone may sign up, which gives no rights. A coordinator has to join a team to change its pictures.
  One who is dismissed stays on their teams until they're removed.
- Each `ADMIN_NAME` is tried once. If a member has that name then, no administrator is added.
- Dismissing an administrator undoes none of their appointments.
- A dismissed administrator is an ordinary member, even after a restart with their `ADMIN_NAME`.
  Appointing someone who is an administrator gets 403 `outranked`, whoever asks.
- Administrators who were stored before one could be dismissed can't dismiss each other, but any new
  one can dismiss them all.
- The `role` in a login's reply is 0 for a member, 1 for a coordinator, and 2 or more for an
  administrator. A later administrator's is higher.
- A member's name may be an e-mail address. No name is verified, so it doesn't show who signed up.
- A password can't be changed, even by a new `ADMIN_PASSWORD`, which is ignored without a warning.
- The last administrator may delete their account. Nobody can then appoint or dismiss a coordinator
  until the operator adds another, as README.md says.
- A team's pictures stay when their translator leaves.
- A page that shows no figure isn't kept.
- A download's error may have a `Content-Language` or a `Picture-Status`, which mean nothing there.
- Languages and releases can't be renamed or removed.
- A tag has one spelling, as in pt-BR or sr-Latn. A new language's has its script, region and
  variants in that order, as in sr-Latn-RS, and none twice. Tags aren't looked up in a registry.
- A release's or a figure's name has up to 128 letters, digits and `._-`, and begins with a letter
  or a digit. Any other name or tag in a path gets 404.
- Limits: 500 languages and 1,000 releases. A release's pages may take 2 MiB and have 5,000 figures.
  A table may take 16 MiB and have 50,000 messages, with ids of 512 bytes and texts of 8,192. A
  picture may take 10 MiB and show 200 messages, whose ids have to fit in a request's 32 KB head. A
  team may store 16 GiB in 100,000 files. A release may bar 1,000 different ids, and like its pages,
  that list may take 2 MiB as it's sent.
- A picture's upload has ten minutes, and then gets 504. So 10 MiB needs about 18 KB/s.
- When many large manifests, retake lists or reviews are asked for at once, they share the time, and
  one that isn't done in 30 seconds is refused. They may all be, as 48 manifests are if their language
  has 100,000 pictures.
- If memory is short, large tables that are sent at once may get 500 `unsure` or 503, and can be sent
  again one at a time. With `STET_MEMORY=512M`, that happens to some of 24 tables of 4.5 MB.
- Not every limit can be reached at once. If a figure's pictures show 200 texts of 8,192 bytes each,
  its review fails by 50 releases. By 150, so do its download, its language's retakes, and an
  upload for it that isn't confirmed. By 400, so does its language's manifest. Even one such picture
  slows a manifest of 5,000 figures to 4 seconds in a chain of 4 languages, and to a 504 in one of 500.
- Pages that fit in 2 MiB may still get 413 `too_large`, as 70 do that have names of 200 bytes and each
  show the same 5,000 figures.
