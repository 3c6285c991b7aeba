# Notes

## Open questions about the spec

None.

## Rules that must always hold

1. No license is counted twice, and no installation is covered twice.
2. A license only covers an installation that its terms allow on the audit date. They allow nothing
   that they don't name, apart from updates, and other spellings of the same name or release. No
   edition or company implies another.
3. Two spellings of one release are covered by the same purchases, and as terms they permit the same
   installations.
4. My pins are kept, and apart from them no rearrangement could cover more.
5. Apart from my pins, the purchases that never expire cover as many installations as they can, then
   those with the latest expiry cover as many of the rest as they can, and so on to the soonest. So
   no unpinned installation takes a license while one that lasts longer, and allows it, lies unused.
6. Reordering the rows never changes the total shortfall, a purchase's Used figure, or which purchases
   are unmatched.
7. The group shown for a shortage really is short by that much: nothing outside it could help.
8. The warning of unmatched purchases changes no figure, refuses nothing and corrects nothing.
9. The evidence says what the screen says, and never replaces an earlier file.
10. My edits are never silently lost, and never overwrite somebody else's.
11. No row or pin is deleted by `d` unless I confirm it.
12. Every audit that has opened still opens.
13. After an import, the counts for each pair that the file speaks for add up to exactly the file's,
    and every other row is as it was.
14. Importing the same file again changes nothing, and the order of its lines never changes the
    shortfall.
15. A refused or canceled import changes nothing. No import deletes a row or a pin, or changes the
    file that it reads.

## Other rules

### Names and releases

- Names match whatever their case, character width or invisible characters. A blank product matches
  nothing, and only `*` permits a blank edition, release or subsidiary.
- In a term or a release, a full-width comma, star, letter or digit is typed as the usual one.
- One edition or subsidiary can't look like a list, a range or a wildcard, in a term or in an
  installation. So it can't have a comma, `*`, `;`, `、`, `..`, `~` or a word such as `or`, `except` or
  `및`, end in one such as `below` or `이하`, or be a phrase such as `all` or `모든 계열사`.
- Alpha, beta and preview come before their release, as RC does. Any other word but R sorts with the
  service packs, and words of one kind are in alphabetical order.
- `8.0` is `8`, `Release 2` is `R2`, `2019 RTM` or `2019 GA` is `2019`, and `8_Stream` is `8 Stream`.
- An update's number is one word: digits, with any dots between them, and at most one letter after
  them, which isn't x. A half-year tag is two digits and then H1 or H2, also as one word. So 15 SP0
  is an update of 15, but 15 SP and 15 SP1 N aren't, and 10.1.14-h2 isn't one of 10.1. Digits right
  after an update's word or an R are its number, so 15 SP12H2 comes after 15 SP12.
- A release that doesn't start with a number, such as XP, is in no range.
- A release that would be misread is refused, such as `2016-2019`, `<=2019`, `8.x`, `2016 2019`,
  `2016.2019` or `any`. The only words that may stand beside a number are single letters and the usual
  tags, such as SP, LTS and Update.

### Rows and warnings

- A license counts on the day that it expires.
- A count is from 0 to 1,000,000,000.
- A new or copied row has a count of 0. A new purchase starts with `*` for each term.
- A new row's id is the next after the highest, or the lowest free one if that's 4294967295.
- A file still opens if it has a value that a cell would refuse as unclear, such as a term in words, a
  full-width comma or star, or a range that's backward within one number, as in `8.10..8.9`. The value
  is read and counted as it stands. Until it's typed again, its row is pointed out on the screen and
  in the evidence's summary, and a purchase that's between its dates has the status "unclear terms".
  A file with a term such as `2019-`, `2019.` or `.2019` doesn't open.
- In finding unmatched purchases, an installation with a count of 0 counts, and so does a shortage
  that pins cause. A product has no wildcard, so a purchase whose product is blank or `*` can be
  unmatched.
- A purchase that's both unclear and unmatched has the status "unclear terms", but is in both
  warnings and on both of the evidence's lines.

### The allocation and pins

- How purchases with the same expiry share their turn needn't be even. A pin can settle it.
- A shortage group has every row that some best allocation leaves short, joined by the unpinned
  licenses that they share. Which of its rows shows the shortage is arbitrary, but doesn't depend on
  the order of the rows. A pin can settle it.
- A pin is a minimum: the calculation may assign more between the same two rows. If a file has
  several pins between them, they add up.
- A pin that can't hold is suspended: it's kept and flagged, but holds nothing until it fits again.
  If a row's pins add up to more than its count, all of them are suspended.
- A new or raised pin that couldn't hold is refused. Deleting a row deletes its pins.
- "Pins cost N" means that N more installations could be covered with no pins.

### Keys

- In an open entry, typing replaces the value until Left, Right, Home, End or Ctrl with A, B, E or F
  is pressed, or a key such as Backspace has changed it. Up, Down, Page Up and Page Down do nothing.
- The question that `d` asks fills the screen, and shows the totals and the row's cells. A capital `Y`
  or a paste cancels it, Ctrl+C quits, and the wheel does nothing.
- Undo only goes back within one session.

### Saving and exporting

- A new audit has today's local date, and its file is made at the first change.
- A save that fails is shown, and tried every 5 seconds. If the audit is still unsaved at the end, it
  goes to `unsaved-audit.json` in the working folder, or else is printed, and the exit code is 1,
  unless a signal ended the program.
- An export or a rescued audit whose name is taken gets `-2`, `-3` and so on.
- In the evidence, text that a spreadsheet would run or convert, such as release 8.10 or `DEC-21`,
  has a `'` before it.

### Importing

- An imported file's name ends in `.csv` or `.CSV`, and has no folder in it. If it can't be read, the
  name stays open to be corrected.
- An import refuses a file with a NUL character, as UTF-16 has, or with no headings. One with only
  headings changes nothing. Blank lines above the headings are skipped, and count as rows.
- If the headings are bad, only they are listed. Otherwise every bad cell is. A repeated purchase, or a
  sum that's too large, is listed at the later line, and names the first that it matches.
- An import drops just one `'` from a cell. A blank count is refused, and a line with a count of 0 is
  imported like any other.
- An apostrophe at the start of a reference is `'`, in any width, and not a curly `’`.
- In an import, an edition that's listed twice counts once, and editions of `*` match only `*`. A
  purchase takes the file's releases and subsidiaries even if only their spelling differs.
- An import keeps `10 22H2` and `10 22 H2` as two rows, and likewise `15 SP0` and `15 SP`.
