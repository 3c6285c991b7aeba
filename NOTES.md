# Notes

## Open questions about the spec

- **What happens to a pin that an edit or a new audit date makes impossible?** The spec says both
  that pins stand and that a license covers only what its terms allow. The terms win: the pin is
  kept and flagged, but holds nothing until it fits again. If a row's pins add up to more than its
  count, all of them are suspended, since choosing among them would depend on their order.
- **Does a license still count on the day that it expires?** Here it does.
- **How are releases ordered?** By their numbers, so 8.9 < 8.10 and 2012 < 2012 R2 < 2016. "Up to
  8" therefore leaves out 8.4. Where a vendor's numbers aren't in order of age, list the releases.
- **Does a higher edition cover a lower one, or a parent company its subsidiaries?** Only if the
  purchase names them. Nothing is inferred.

## Rules that must always hold

1. No license is counted twice, and no installation is covered twice.
2. A license only covers an installation that its terms allow on the audit date.
3. My pins are kept, and apart from them no rearrangement could cover more.
4. Reordering the rows never changes the total shortfall.
5. The group shown for a shortage really is short by that much: nothing outside it could help.
6. The evidence says what the screen says, and never replaces an earlier file.
7. My edits are never silently lost, and never overwrite somebody else's.

## Other rules
