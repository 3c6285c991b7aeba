# Reviews

## 2027-01-07, at e00d534

I found one bug, which is a slow screen. I found no wrong allocation and no panic.

### What I tried

All of it was in the built program, through a terminal.

- 3,000 drawn audits of up to 360 rows, with tied expiries, dates at the edges, counts up to a
  billion and overdrawn pins. The shortfall, the cost of pins and each expiry's Used total agreed with
  a solver of my own. Shuffling the rows changed no Used figure, assignment or group.
- 2,400 sessions of random keys, clicks and odd Unicode, on screens down to 1 by 1. Each audit opened
  again and gave the same evidence.
- About 70 pairs of a term and a release, and scans that were doubled, cut short or oddly quoted.
- An audit's file that was cut short, linked, deleted or replaced, two auditors at once, signals, a
  closed terminal, and undo past its limit.
- Up to 20,000 of each row with their own expiries, long chains of overlapping ranges, and a scan of
  200,000 lines. An edit in the ticket's case 8 took 0.4 s. A single pin about doubles an edit's time:
  0.7 s there, and 16 s in place of 7 s for 20,000 of each.

### Bug: every key is slow on a purchase that covers very many rows

- **Input.** The audit has only P1, with 50,000 licenses for product X and every term `*`. On sheet 1,
  import the heading `Product,Edition,Release,Subsidiary` and 50,000 lines, from
  `X,Standard,2019,Site 0` to `X,Standard,2019,Site 49999`. Then change P1's count and quit: press
  `2`, Right seven times, Enter, `60000`, Enter and `q`.
- **Right answer.** Moving and typing are immediate, as they are on sheet 1 of this audit, where the
  same edit takes about 3 s in all. README.md gives a scan that adds 50,000 rows as a size that works.
- **What it did.** Those 16 keys took three minutes, about 10 s for each, even where the key changes
  nothing. They took 7 s with 20,000 rows, and 0.5 s with 5,000. The count was saved correctly. It takes
  tens of thousands of rows under one purchase, so few audits will meet it.

### For the owner to decide

I saw each of these. Each is a stated rule or gap, or could fairly be wanted, but could hurt.

1. **A pin can raise a renewal figure with no warning.** In the ticket's case 1, pin 100 of P1 to I1.
   P1 has 100 used while 60 of P2 lie idle. "Pins cost" doesn't show, since nothing is short. This is
   the open question in NOTES.md.
2. **A license can cover a newer release, where a vendor numbers releases in two ways.** `..1909`
   covers Windows `22H2`, and `1909..` doesn't. `..10 21H2` covers `10 Build 19045`, which is 22H2.
   There's no warning, and nor is there for a slip in a range, such as `..2091`.
3. **A scan can hide a shortage, and only its preview shows that.** If Count is headed `Qty`, a line of
   500 counts as 1, and the preview says that there's no Count column. A file that's cut off within
   its last count is imported with the digits that are left.
4. **A scan can add a false shortage.** If two scans with no Count column are joined into one file,
   the second line of headings becomes an installation of "Product". A total line, `합계,,,,5`, becomes
   5 installations of "합계". The preview lists both as ordinary new rows.
5. **Saved edits can be lost with no warning.** Delete a row, have another program put the old file
   back, and quit. The exit code is 0 and nothing is rescued, since only a save notices a changed
   file. A kill while "NOT SAVED" shows also loses the edits, as README.md says.
6. **Another program's write can be lost,** as README.md says. That happened in 5 of 400 tries, with
   the write aimed at the 4 ms after a key.
7. **Down in an open cell makes typing add to the old value.** On a count of 45, Enter, Down, `50` and
   Enter saves 4,550.
8. **A tie's Used figures follow the order in which its lines were first imported.** With 70
   installations and two like purchases of 50, the first line gets 50 and the second 20.

## 2027-01-08, at d4f0904

I looked where the review above didn't, and found two bugs. One gives a wrong shortfall with no
warning, and the other is small. I found no panic.

### What I tried

All of it was in the built program, through a terminal.

- 240 sessions of 60 edits, row keys, pins, imports, undos and redos, beside a model of my own. After
  each step I compared the saved file, the shortfall, each group's exact installations and the
  unmatched purchases, and for an import the preview's totals. The only difference was bug 2.
- Releases where two rules meet, such as a trailing `.0` with an update.
- Pastes, clicks, the wheel and a resize in an open cell, and long terms at 80 by 24.
- 40 references that look like formulas, numbers or terminal codes, and the evidence's purchases
  imported back.
- Audits edited by hand, odd file names, links and folders named `.csv`, file modes and time zones.
- 5,000 pins, sorting and exporting 50,000 rows, and importing 20,000 purchases. Each key took under
  a second. I also measured memory over 200 edits.

### Bug 1: `10.0 22H2` isn't read as `10 22H2`, so a license covers a release that it rules out

- **Input.** In a new audit, add an installation of Windows Pro `10.0 22H2` at 본사, with a count of
  100. Add a purchase of 100 for Windows, with Releases `..10 21H2` and its other terms `*`.
- **Right answer.** 100 short, as it is when the release is typed `10 22H2`. NOTES.md says that 8 and
  8.0 are one release, and README.md that a term that names an update stops there. The program itself
  takes `10.0 22H2` as an update of `10`, and `7.0 U3` as `7 U3`.
- **What it did.** The screen and the evidence say 100 covered and 0 short, with no warning. That
  breaks SPEC.md's rule that a license covers only what its terms allow.

The same spelling also gives false shortages, and an import keeps `10 22H2` and `10.0 22H2` as two rows.

| Releases | Installed | Right | What it did |
|-|-|-|-|
| `10 21H2..10 22H2` | `10.0 22H2` | 0 short | 100 short, with no warning |
| `..10.0 22H2` | `10 21H2` | 0 short | 100 short, with no warning |
| `10 22H2` | `10.0 22H2` | 0 short | 100 short, and P1 is unmatched |

A half-year update also counts as newer than the next release. `10.1..` covers `10 22H2`, which is an
update of 10. `..10.1` leaves it out, though `..10` covers it and `..10.1` covers `10 SP2`.

### Bug 2: confirming a pin without changing it throws away what could be redone

- **Input.** In examples/telecom.json, pin 40 of P2 to I1, and then 24 of P1 to I3. Change I3's count
  to 30, and press `u`. On the first row of sheet 3, press `p` and Enter, which leaves that pin at 40.
  Press `r`.
- **Right answer.** I3 has 30 again, since nothing was changed after the undo. That's what happens if
  the pin on I3, or a cell, is confirmed instead.
- **What it did.** It says "There's nothing to redo", and the undone edit is gone. The next `u`
  changes no row and no pin's count, so one step of undo is spent too.

### For the owner to decide

I saw each of these. Each is a stated rule, or could fairly be wanted, but could hurt.

1. **Typing a name without Enter first can delete a row.** On I1, typing `Adobe` deletes I1 at the `d`
   and saves that. The `o` clears the notice, and the example goes from 18 short to 8. Undo brings it
   back, but only until you quit.
2. **A reference that starts with `'` can double a purchase.** Type `'21년 계약` as P1's reference, and
   import P1's own line with that spelling. The import drops the `'` and adds P9 with another 40, so
   the example goes from 18 short to 6. The preview lists it as an ordinary new row.
3. **An import can't tell apart one contract's rows for two subsidiaries.** P1 has 50 for 본사 and P2 has
   30 for 한빛모바일, with one reference, product and editions. Importing P2's line, unchanged, would give
   P1 those terms, drop P2 to 0 and leave 50 short, as the preview shows. A file with both is refused.
4. **No purchase can name an edition called `Unlimited`,** since the cell refuses it. A subsidiary of
   `Hanbit Co., Ltd.` is accepted in a purchase, but as two names, so it doesn't cover an installation
   with that very text. It's pointed out as unmatched.
5. **Undo takes a lot of memory on a large audit.** After 200 edits, 5,000 of each row had gone from
   29 MB to 1.2 GB, and 50,000 installation rows from 81 MB to 4.5 GB. README.md doesn't mention it.
6. **A private audit's copies aren't private.** If its file has mode 600, a save keeps that, but
   `unsaved-audit.json` and the evidence get the usual 644.
7. **At 80 by 24, Tab can hide every row.** That happens on sheet 2 of the example while a warning
   shows. A second Tab brings them back.
