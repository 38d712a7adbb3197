# Reviews

## 2027-01-07, at 880d8a7

**I found no bug.** Everything below was run on the built server.

### What I tried
- 6,000 random steps against a model written from NOTES.md: adoptions, fallbacks, tables, bars,
  uploads, removals and kills. Every chain, manifest, download, retake list and review agreed.
- README.md's examples. Odd ids, names, tags, queries and JSON. Paging, HEAD, 304 and idempotency keys.
- Strangers, another team's translator, and a newcomer who takes a deleted member's name.
- Downloads racing with replacements and removals, and five kills during 3,700 uploads. No label was
  wrong, and no acknowledged picture was lost.
- A stored file that's cut short, altered or deleted gets 503, and uploading it again mends it. A
  second server on the same data refuses to start. 10 MiB goes up and down at 125 KB/s.
- 36,000 pictures over 20 releases and 3 languages, where a manifest takes under a second. The largest
  pages, tables and barred lists, and a chain of 500 languages.

### For the owner to decide
None of these breaks a written rule, but each could hurt a user. The worst are first.

1. **An outdated, barred file can become current without `confirm`.** Upload X to release 46 with
   `?message=a&message=b`. Release 47 rewords `a` and bars it, so sending X to 47 gets 409. But
   sending X to 46 again with `?textless=true` gets 200. Then 47's manifest has X as its `picture`,
   and the retake is gone. NOTES.md allows this so that a list can be corrected. Should dropping a
   message from a stored file's list need `confirm`?
2. **A maintenance release that's added late counts as the newest.** Add 46, 47 and then 46.1, which
   keeps 46's wording. If 47's picture shows one more message, it supersedes 46's in 46.1. So 46.1
   has no `picture`, and gets 47's as its stopgap. README.md says to add releases oldest first, but
   46.1 may come out after 47, and a release can't be moved or removed.
3. **An administrator can't be dismissed.** After starting with a new `ADMIN_NAME`, as README.md
   advises for a lost account, the new one's `DELETE /coordinators/admin` gets 403 `outranked`. The
   old account's token still works, so whoever stole it would keep every right.
4. **A misspelled guard removes a picture anyway.** `DELETE …/pictures/menu?sha=00` gets 204, whatever
   the picture's hash. An upload with a misspelled parameter gets 400.
5. **A misspelled bar does nothing, without warning.** Barring `A` for `a` gets 204, though no table
   has that id, and the picture is still offered as a stopgap.
6. **Adoption can surprise a coordinator.** Adding pt with the fallback pt-BR leaves pt-BR unadopted,
   which is the open question in NOTES.md. If sr-Latn-RS's fallback on sr is deleted, adding sr-Latn
   brings sr back into its chain. Adding zh, zh-Hant-TW and zh-Hant in that order leaves zh-Hant-TW
   on zh, so it gets none of zh-Hant's pictures. The ticket asks for those last two.
7. **NOTES.md omits two cases where limits can't be reached at once.** No real manual comes near them.
   - 70 pages with names of 200 bytes, each showing the same 5,000 figures, take 1.8 MB of the 2 MiB
     allowed. They get 413 `too_large`, and 60 such pages are accepted.
   - One picture that shows 200 texts of 8,192 bytes slows a manifest of 5,000 figures from 0.06 to
     4 seconds, in a chain of 4 languages. In a chain of 500, it goes from 9 seconds to a 504.

These gaps are named in NOTES.md or README.md already, and each behaves as it says there:
- A PNG that's cut to 8 bytes replaces a good picture and is served, even with a wrong `If-Match`.
- An outdated file counts as current if a byte is added to it, or if it's removed and sent again.
- A Spanish file that the Catalan team uploads is labeled as Catalan.
- A kept `url` still gives a picture that has since been outdated and barred.
- A coordinator can join any team, and can still remove its pictures after being dismissed.
- The only administrator can delete their account, and a restart doesn't bring it back.

## 2027-01-07, at 10a92f3

**I found no bug.** This review looked where the one above didn't, also on the built server.

### What I tried
- Both quotas, at their real sizes: 16 GiB to the byte, and 100,000 files. A full team can still replace
  and remove pictures, refused uploads use no quota, and the counts survive a kill.
- Data written by the builds at 206fa5e and 3911c23, after a stop and after a kill. Every picture was
  kept, and no chain changed. Those builds refuse to start once a message is barred.
- The store's own files deleted, cut short or altered, and the data reached through a link. The server
  refused to start or served the same pictures, with two exceptions. A deleted blobs/ gives 503s. A
  journal that's cut short after a kill loses its last uploads, and the log says that it was torn.
- Logging out, deleting the account or being dismissed halfway through sending a picture or a table,
  and dropping the figure halfway through its upload. Nothing was saved.
- Writes that the disk refuses, and SIGTERM or a kill during 24 table uploads. Each table was whole or
  absent, and every acknowledged one was kept.
- 12 million messages in 240 tables, and retake lists after a table is emptied or all its ids change.
- A release day with 40 languages, 8 releases and 80,000 pictures. All 80 manifests and retake lists,
  asked for at once, take 3 seconds. 800 stalled downloads don't hold up an upload.
- Ranges, partial and chunked uploads, JPEG, GIF and WebP, repeated JSON keys, ids with NUL or gettext's
  context mark, and odd members' names. A 304 carries the new `Picture-Status`.

### For the owner to decide
Each of these could hurt a user, but could fairly be what's wanted. The worst are first.

1. **A wrong password can delete an account.** Log in as the only administrator, and send `DELETE /me`
   with `{"password":"not the password"}` or with no body. It gets 204, and the account is gone. Ten
   minutes after logging in, both get 403. That grace is deliberate in the code, but README.md says the
   account is deleted "given its `password`", and NOTES.md doesn't mention it. Should a password that's
   sent always be checked, or should README.md give the ten minutes?
2. **A password can't be changed.** No route does it. Restarting with a new `ADMIN_PASSWORD` leaves the
   old one working and the new one refused, and the log says nothing. Since an administrator can't be
   dismissed either (case 3 above), a leaked password is only ended by deleting that account.
3. **A bar misses a language that's translated late.** Spanish uploads a picture of `del` to 46. Release
   47 bars `del`, but Spanish only rewords it in 48. Then 48 offers the old picture as a stopgap.
   That's NOTES.md's rule, but README.md says that a coordinator bars the old wording "from this release
   on". To be safe, a coordinator has to repeat the id in each later release.
4. **A picture that's sent to the wrong release destroys the right one.** 46 has X, and 47 rewords its
   message. Sending 47's new Y to 46 by mistake gets 200. X is gone for good, 46's manual gets Y as
   current, and sending Y to 47 then gets 409 `outdated_file`. Should a replacement be undoable?
5. **A later picture can hide a retake in an earlier release.** 46's picture is outdated in 47, and the
   team uploads a textless one to 48. Then 47's manual gets 48's screen as current, and its retake is
   gone. NOTES.md allows carrying backward, and only `taken_in` shows that it happened.
6. **Under heavy load, every manifest can fail.** With 100,000 pictures of 30 messages in one language,
   a manifest takes 6 to 8 seconds. Of 12 at once, 3 to 10 finished, and of 48, none did. NOTES.md says
   that they take turns, but they share the time until all run out. Anyone may send them. Uploads,
   downloads and a small manifest stayed quick meanwhile.
7. **Two limits aren't in NOTES.md or README.md.** Neither loses anything.
   - An upload is cut off with 504 after ten minutes, as 10 MiB is at 15 KB/s.
   - With `STET_MEMORY=512M`, about a quarter of 24 tables of 4.5 MB that are sent at once get 500
     `unsure` or 503. They all succeed one at a time, or with 1G.
