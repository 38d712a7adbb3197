# Reviews

## 2027-01-07, at 880d8a7

**I found no bug.** Everything below was run on the built server.

### What I tried
- 6,000 random steps against a model written from NOTES.md: adoptions, fallbacks, tables, bars,
  uploads, removals and kills. Every chain, manifest, download, retake list and review agreed.
- README.md's examples. Odd ids, names, tags, queries and JSON. Paging, HEAD, 304 and idempotency keys.
- Strangers, another team's translator, and a newcomer who takes a deleted member's name.
- Downloads racing with replacements and removals, and five kills during 3,700 uploads. No label was
  wrong, and no acknowledged picture was lost.
- A stored file that's cut short, altered or deleted gets 503, and uploading it again mends it. A
  second server on the same data refuses to start. 10 MiB goes up and down at 125 KB/s.
- 36,000 pictures over 20 releases and 3 languages, where a manifest takes under a second. The largest
  pages, tables and barred lists, and a chain of 500 languages.

### For the owner to decide
None of these breaks a written rule, but each could hurt a user. The worst are first.

1. **An outdated, barred file can become current without `confirm`.** Upload X to release 46 with
   `?message=a&message=b`. Release 47 rewords `a` and bars it, so sending X to 47 gets 409. But
   sending X to 46 again with `?textless=true` gets 200. Then 47's manifest has X as its `picture`,
   and the retake is gone. NOTES.md allows this so that a list can be corrected. Should dropping a
   message from a stored file's list need `confirm`?
2. **A maintenance release that's added late counts as the newest.** Add 46, 47 and then 46.1, which
   keeps 46's wording. If 47's picture shows one more message, it supersedes 46's in 46.1. So 46.1
   has no `picture`, and gets 47's as its stopgap. README.md says to add releases oldest first, but
   46.1 may come out after 47, and a release can't be moved or removed.
3. **An administrator can't be dismissed.** After starting with a new `ADMIN_NAME`, as README.md
   advises for a lost account, the new one's `DELETE /coordinators/admin` gets 403 `outranked`. The
   old account's token still works, so whoever stole it would keep every right.
4. **A misspelled guard removes a picture anyway.** `DELETE …/pictures/menu?sha=00` gets 204, whatever
   the picture's hash. An upload with a misspelled parameter gets 400.
5. **A misspelled bar does nothing, without warning.** Barring `A` for `a` gets 204, though no table
   has that id, and the picture is still offered as a stopgap.
6. **Adoption can surprise a coordinator.** Adding pt with the fallback pt-BR leaves pt-BR unadopted,
   which is the open question in NOTES.md. If sr-Latn-RS's fallback on sr is deleted, adding sr-Latn
   brings sr back into its chain. Adding zh, zh-Hant-TW and zh-Hant in that order leaves zh-Hant-TW
   on zh, so it gets none of zh-Hant's pictures. The ticket asks for those last two.
7. **NOTES.md omits two cases where limits can't be reached at once.** No real manual comes near them.
   - 70 pages with names of 200 bytes, each showing the same 5,000 figures, take 1.8 MB of the 2 MiB
     allowed. They get 413 `too_large`, and 60 such pages are accepted.
   - One picture that shows 200 texts of 8,192 bytes slows a manifest of 5,000 figures from 0.06 to
     4 seconds, in a chain of 4 languages. In a chain of 500, it goes from 9 seconds to a 504.

These gaps are named in NOTES.md or README.md already, and each behaves as it says there:
- A PNG that's cut to 8 bytes replaces a good picture and is served, even with a wrong `If-Match`.
- An outdated file counts as current if a byte is added to it, or if it's removed and sent again.
- A Spanish file that the Catalan team uploads is labeled as Catalan.
- A kept `url` still gives a picture that has since been outdated and barred.
- A coordinator can join any team, and can still remove its pictures after being dismissed.
- The only administrator can delete their account, and a restart doesn't bring it back.
