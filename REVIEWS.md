# Reviews

## 2027-01-07, at e00d534

I found one bug, which is a slow screen. I found no wrong allocation and no panic.

### What I tried

All of it was in the built program, through a terminal.

- 3,000 drawn audits of up to 360 rows, with tied expiries, dates at the edges, counts up to a
  billion and overdrawn pins. The shortfall, the cost of pins and each expiry's Used total agreed with
  a solver of my own. Shuffling the rows changed no Used figure, assignment or group.
- 2,400 sessions of random keys, clicks and odd Unicode, on screens down to 1 by 1. Each audit opened
  again and gave the same evidence.
- About 70 pairs of a term and a release, and scans that were doubled, cut short or oddly quoted.
- An audit's file that was cut short, linked, deleted or replaced, two auditors at once, signals, a
  closed terminal, and undo past its limit.
- Up to 20,000 of each row with their own expiries, long chains of overlapping ranges, and a scan of
  200,000 lines. An edit in the ticket's case 8 took 0.4 s. A single pin about doubles an edit's time:
  0.7 s there, and 16 s in place of 7 s for 20,000 of each.

### Bug: every key is slow on a purchase that covers very many rows

- **Input.** The audit has only P1, with 50,000 licenses for product X and every term `*`. On sheet 1,
  import the heading `Product,Edition,Release,Subsidiary` and 50,000 lines, from
  `X,Standard,2019,Site 0` to `X,Standard,2019,Site 49999`. Then change P1's count and quit: press
  `2`, Right seven times, Enter, `60000`, Enter and `q`.
- **Right answer.** Moving and typing are immediate, as they are on sheet 1 of this audit, where the
  same edit takes about 3 s in all. README.md gives a scan that adds 50,000 rows as a size that works.
- **What it did.** Those 16 keys took three minutes, about 10 s for each, even where the key changes
  nothing. They took 7 s with 20,000 rows, and 0.5 s with 5,000. The count was saved correctly. It takes
  tens of thousands of rows under one purchase, so few audits will meet it.

### For the owner to decide

I saw each of these. Each is a stated rule or gap, or could fairly be wanted, but could hurt.

1. **A pin can raise a renewal figure with no warning.** In the ticket's case 1, pin 100 of P1 to I1.
   P1 has 100 used while 60 of P2 lie idle. "Pins cost" doesn't show, since nothing is short. This is
   the open question in NOTES.md.
2. **A license can cover a newer release, where a vendor numbers releases in two ways.** `..1909`
   covers Windows `22H2`, and `1909..` doesn't. `..10 21H2` covers `10 Build 19045`, which is 22H2.
   There's no warning, and nor is there for a slip in a range, such as `..2091`.
3. **A scan can hide a shortage, and only its preview shows that.** If Count is headed `Qty`, a line of
   500 counts as 1, and the preview says that there's no Count column. A file that's cut off within
   its last count is imported with the digits that are left.
4. **A scan can add a false shortage.** If two scans with no Count column are joined into one file,
   the second line of headings becomes an installation of "Product". A total line, `합계,,,,5`, becomes
   5 installations of "합계". The preview lists both as ordinary new rows.
5. **Saved edits can be lost with no warning.** Delete a row, have another program put the old file
   back, and quit. The exit code is 0 and nothing is rescued, since only a save notices a changed
   file. A kill while "NOT SAVED" shows also loses the edits, as README.md says.
6. **Another program's write can be lost,** as README.md says. That happened in 5 of 400 tries, with
   the write aimed at the 4 ms after a key.
7. **Down in an open cell makes typing add to the old value.** On a count of 45, Enter, Down, `50` and
   Enter saves 4,550.
8. **A tie's Used figures follow the order in which its lines were first imported.** With 70
   installations and two like purchases of 50, the first line gets 50 and the second 20.
