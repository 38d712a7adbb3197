# Notes

README.md defines the terms that are used here, and says what's proved and what's only tested.

## Rules that must always hold
1. A manual never gets a picture with outdated wording: every message that it shows has the same
   text in the requested release. The one exception is a stopgap, for a builder who asks for it.
   Nor does a manual get a superseded picture, even as a stopgap.
2. A manual gets the best picture there is: its own language's if one is current, and otherwise
   that of the nearest language along its chain.
3. A substitute or a stopgap is always labeled with its real language.
4. A fallback chain never loops.
5. Only a language's team can add, replace or remove its pictures, and only coordinators can change
   anything else, including what's barred.
6. A team's retake list has just the figures that lack a current picture of its own, with the most
   pages first. So a figure whose own pictures are all outdated or superseded is on it, even if it
   has a stopgap.
7. An upload that was acknowledged is never lost, and one that wasn't is saved whole or not at all.
8. Unless the translator confirms it, sending a stored file again never makes it current in that
   upload's release, where it wasn't before.
9. A stopgap never passes for current. It's never offered in place of a current picture, and is
   always labeled as a stopgap.
10. A barred picture is never a stopgap. So a stopgap never has a change in a message that's barred
    by a release after its own, up to the requested one.
11. A figure is left with neither picture nor stopgap only when nothing along its chain is current
    or qualifies.
12. Adding a language never changes a fallback that another language already has.
13. A request that's refused adds no language and changes no fallback.
14. Adding a release never changes the order of the others, or what their manuals get.
15. An administrator is only dismissed by a later one.
16. No account is deleted without its password.

## Other rules that a user would notice

### Wording
- Texts are compared byte for byte, and a substitute is judged by its own language's table.
- A table has to give the text that the desktop displays, even where that's the source text. A text
  can't be empty, since that's how gettext marks one as untranslated.
- A message that's missing from a table is never "the same". So in a release that has no table for a
  picture's language, all that it shows are changes.
- A picture is taken to show what its release's table says when its upload ends. A later
  correction to that table outdates it, but one during the upload doesn't.
- A barred id needn't be in any table, so a misspelled one is accepted and bars nothing.

### Choosing and downloading
- A textless picture is current in every release where it isn't superseded.
- A picture supersedes another even if it's outdated or superseded itself, until it's removed or
  replaced. Only their messages' ids are compared.
- A picture that's carried backward takes its figure off the earlier release's retake list, and only
  `taken_in` shows that it's from a later one.
- Only a figure's download with `stopgap=true` has a `Picture-Status`. A download's error may have
  that header or a `Content-Language`, which mean nothing there.

### Uploading
- A picture is refused unless its figure is in that release's pages, and its messages are in that
  release's table. It stays if they're dropped later.
- Only a picture's first bytes are looked at, so a file that was cut short is accepted and served.
- Of two teammates' uploads, the later wins. A replacement can't be undone, so a picture that's sent
  to the wrong release destroys the one there.
- `confirm` takes the values that `textless` does, and is harmless where it isn't needed.

### Retake lists
- The pages that a retake affects are the distinct pages of that release's manual that use the
  figure. Pages in other languages that borrow the picture aren't counted.
- A superseded picture's retake has the `reason` that an outdated one's would.

### Languages, releases and pages
- Languages and releases can't be renamed, and a language can't be removed.
- A tag has one spelling, as in pt-BR or sr-Latn. A new language's has its script, region and
  variants in that order, as in sr-Latn-RS, and none twice. Tags aren't looked up in a registry.
- A release's or a figure's name has up to 128 letters, digits and `._-`, and begins with a letter
  or a digit.
- A release whose name is taken, or that's one too many, is refused before an unknown `after`. An
  `after` that can't be a name gets 400.
- A page that shows no figure isn't kept.

### Requests
- A path with a name or a tag that isn't well formed gets 404.
- Apart from a picture's upload and removal, routes ignore a parameter that they don't know.
- `If-Match` and `If-None-Match` are ignored on every change.

### Accounts and rights
- Anyone may read, even about releases that aren't out yet.
- Signing up gives no rights. A member's name may be an e-mail address, but no name is verified, so it
  doesn't show who signed up.
- A coordinator has to join a team to change its pictures. One who is dismissed stays on their teams
  until they're removed.
- A password can't be changed, even by a new `ADMIN_PASSWORD`, which is ignored without a warning.
- The `role` in a login's reply is 0 for a member, 1 for a coordinator, and 2 or more for an
  administrator. A later administrator's is higher.

### Administrators
- A dismissed administrator is an ordinary member, even after a restart with their `ADMIN_NAME`.
- Appointing someone who is an administrator gets 403 `outranked`, whichever administrator asks.
- Administrators who were stored before one could be dismissed can't dismiss each other, but any new
  one can dismiss them all.
- The last administrator may delete their account. Nobody can then appoint or dismiss a coordinator
  until the operator adds another.

### Limits
- There may be 500 languages and 1,000 releases.
- A release's pages may take 2 MiB and have 5,000 figures. Pages within that may still get 413
  `too_large`, as 70 do that have names of 200 bytes and each show the same 5,000 figures.
- A table may take 16 MiB and have 50,000 messages, with ids of 512 bytes and texts of 8,192.
- A release may bar 1,000 different ids, in a list that takes up to 2 MiB as it's sent.
- A picture may take 10 MiB and show 200 messages, whose ids have to fit in a request's 32 KB head.
  Its upload has ten minutes, and then gets 504, so 10 MiB needs about 18 KB/s.
- A team may store 16 GiB in 100,000 files.
- Not every limit can be reached at once. If a figure's pictures show 200 texts of 8,192 bytes each,
  its review fails by 50 releases. By 150, so do its download, its language's retakes, and an
  upload for it that isn't confirmed. By 400, so does its language's manifest. Even one such picture
  slows a manifest of 5,000 figures to 4 seconds in a chain of 4 languages, and to a 504 in one of 500.
- When many large manifests, retake lists or reviews are asked for at once, they share the time, and
  one that isn't done in 30 seconds is refused. They may all be, as 48 manifests are if their language
  has 100,000 pictures.
- If memory is short, large tables that are sent at once may get 500 `unsure` or 503, and can be sent
  again one at a time. With `STET_MEMORY=512M`, that happens to some of 24 tables of 4.5 MB.
