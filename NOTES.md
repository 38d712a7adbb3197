# Notes

## Open questions about the spec
- **What if nothing along the chain is current?** Nothing is served, and the figure is reported as
  missing. The other reading is to serve an outdated picture with a warning.
- **May a picture be carried backward?** Yes, as a language's last choice. Its wording has to match
  like any other's.
- **What does an untranslated message show?** The service doesn't guess. A table has to give the
  text that the desktop displays, even where that's the source text. A message that's missing from a
  table is never "the same".
- **What are "pages affected"?** The distinct pages of that release's manual that use the figure.
  Pages in other languages that borrow the picture aren't counted.
- **Who may read?** Anyone, since the manual is public. That includes releases that aren't out yet.

## Rules that must always hold
1. A manual never gets a picture with outdated wording: every message that it shows has the same
   text in the requested release.
2. A manual gets the best picture there is: its own language's if one is current, and otherwise
   that of the nearest language along its chain.
3. A substitute is always labeled with its real language.
4. A fallback chain never loops.
5. Only a language's team can add, replace or remove its pictures, and only coordinators can change
   anything else.
6. A team's retake list has just the figures that lack a current picture of its own, with the most
   pages first.
7. An upload that was acknowledged is never lost, and one that wasn't is saved whole or not at all.
