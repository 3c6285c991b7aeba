# Software License Coverage Table

This is a full-screen terminal program for auditors, who need to know whether a company's software
licenses cover what it has installed. You enter or import the purchases and the installation counts.
The program covers as many installations as the licenses' terms allow on the audit date, and moves
flexible licenses aside where that helps. It explains each shortage, and exports the result as
evidence.

## An example

Build the program, and open a copy of the sample audit. Every change is saved as it's made. To start
a new audit instead, name a file that isn't there.

    stet build -o tmp/license-table
    cp examples/telecom.json tmp/audit.json
    cd tmp
    ./license-table audit.json

**1. Find a shortage.** The top line says that the audit is 18 short. Press `n` twice, to go to the
second row that's short. The panel below the table shows the group of installations that compete
for the same licenses. This is part of the screen:

```
Audit date 2027-01-07   Installed 2,143   Covered 2,125   Short 18
 1 Installations  2 Purchases  3 Allocation

ID  Product         Edition    Release Subsidiary Count Covered Short Group
I1  SQL Server      Standard   2019    본사          45      45     0 G1
I2  SQL Server      Standard   2016    한빛모바일    25      15    10 G1
I3  SQL Server      Enterprise 2019    본사          24      24     0 G1
I4  SQL Server      Enterprise 2017    한빛미디어    18      16     2 G1

Group G1 is 12 short at best: it needs 112 licenses and has 100.
Competing installations
  I1 SQL Server Standard 2019 at 본사: needs 45, covered
  I2 SQL Server Standard 2016 at 한빛모바일: needs 25, short 10
  I3 SQL Server Enterprise 2019 at 본사: needs 24, covered
  I4 SQL Server Enterprise 2017 at 한빛미디어: needs 18, short 2
```

**2. See why.** Press Tab and then End, to read the end of the explanation. It lists the purchases
that can't help I4, and one of them has only expired:

    P3 PO-2023-208 (20 unused): it expired on 2026-12-31

**3. Mend it.** Say that P3 has been renewed. Press Tab to go back to the table, and `2` for the
purchases. Press Down twice and Right six times, to reach P3's Expires cell. Press Enter, type
`2027-12-31` and press Enter again. The top line now says:

    Audit date 2027-01-07   Installed 2,143   Covered 2,137   Short 6

P3 doesn't permit I2's edition, but I2 is now covered too. P3 has taken over some of I4, which has
freed licenses of P1. The 6 that are left are I11's, whose purchase doesn't start until February.

**4. Export the evidence.** Press `x`, and then `q` to quit. The working folder now has
`evidence-2027-01-07.csv`, for a spreadsheet. It has the totals, the allocation, the shortage groups
and every row that they follow from, and it starts like this:

    Software license coverage
    Audit date,2027-01-07
    Installed,2143
    Covered,2137
    Short,6

## Keys

| Key | What it does |
|-|-|
| `1` `2` `3` | Show the installations, the purchases or the allocation |
| arrows, a click | Move to a cell |
| Enter | Edit the cell. Typing replaces it, Left amends it, Tab goes on and Esc cancels |
| `a` `c` `d` | Add, copy or delete a row. On sheet 3, `d` removes a pin |
| `y` | Confirm the deletion that `d` asks about. Any other key, or a click, cancels it |
| `[` `]`, `s` `S` | Move the row, or sort by the column |
| `t` | Set the audit date |
| `n` | Go to the next shortage |
| Tab | Enlarge and scroll the explanation, or go back |
| `p` | Pin some of a purchase's licenses to this installation |
| `i` | Import a .csv file from the working folder into sheet 1 or 2 |
| `x` | Export `evidence-DATE.csv` to the working folder |
| `u` `r` | Undo or redo |
| `?`, `q` | List the keys, or quit |

Cells take Hangul, but switch the input method to English for the letter keys.

## What a purchase permits

| Column | Examples |
|-|-|
| Editions, Subsidiaries | `Standard, Enterprise`, `본사, 한빛모바일`, or `*` for any |
| Releases | `2019` for that and its updates, `..2019` for that and older, `2016..2019`, `2016~2019`, `XP, 7..10`, `*` |
| Starts, Expires | `2027-06-30`, `2027.6.30`, `20270630`, or blank for no limit |

The usual terms in words, such as `2019 and older`, `2019 이하` or `Standard or Web`, are refused. Any
other text is taken as one name, so check the terms that the explanation spells out. If a release
really has other words in its name, join them with `_`, as in `8_Stream`.

Spaces don't count in a product, an edition or a subsidiary, so `한빛 모바일` is `한빛모바일`. A name is
still shown, saved and exported with its spaces.

Releases go by age: 2008 RC1, 2008, 2008 SP2, 2008 R2, 2012. A release that a term names, alone or as
the newest end of a range, also permits its updates. An update is that same release followed by one
or more of these, and nothing else:

- SP, CU, Update (or `u`), Patch, FP, SR or Build, with its number, such as 2, 1.1 or 3c
- LTS
- a half-year tag, such as 22H2

So `..2008` permits 2008 SP2, but not 2008 R2, and `10` doesn't permit 10 21H2 LTSC. A term that names
an update stops there: `..8 Update 202` leaves out 8u391.

`10.0 22H2` is `10 22H2`. Half-year tags come after a release's other updates, but before its R2 and
any further number: 10, 10 SP2, 10 21H2, 10 22H2, 10 R2, 10.1.

**Each product's releases need one way of numbering.** Nothing can tell how a tag alone, such as
`22H2`, compares with `1909`, or how a tag compares with a build number. So `..1909` permits 22H2,
and `..10 21H2` permits 10 Build 19045, with no warning.

A further number isn't an update. Releases go by their numbers, so 5.01 is 5.1, `..8` leaves out 8.4,
and `..19c` leaves out 19.3. To permit all of release 8, write `8..8.999`.

## Which licenses are used first

The ones that last longest. The purchases that never expire go first, and between them cover as many
installations as they can. Then those with the latest expiry cover as many of the rest as they can,
and so on to the soonest. So with 120 installations, a subscription for 100 and 80 licenses that
never expire, the subscription's Used figure is 40.

Purchases with the same expiry take their turn together, and moving or sorting rows doesn't change
how they share it. A start date plays no part in the order, but a purchase covers nothing outside
its dates. Pins come before all the turns, so a pinned license is used even if one that lasts longer
isn't.

## Unmatched purchases

A slip in a purchase, such as `SQL Sever` or `Standard/Enterprise`, looks like a shortage. So a
purchase that's between its dates and has a count above 0 is pointed out as unmatched if:

- no installation has its product, and the audit has a shortfall; or
- its product has a shortfall, and it lists an edition that no installation of that product has, a
  single release that permits none of them, or a subsidiary that no installation of any product has.

The warnings line says "2 purchases unmatched (see P1)", each one's explanation gives the names, and
the evidence's summary lists their ids. A range or a term of `*` is never unmatched. It's only a
warning, and changes no figure.

## Importing from a spreadsheet

Save the spreadsheet as "CSV UTF-8" in the working folder. Say that this is `scan.csv`, for a fresh
copy of the sample audit:

    Host,Subsidiary,Product,Edition,Release
    db1,한빛모바일,SQL Server,Standard,2016
    db2,한빛모바일,SQL Server,Standard,2016
    db3,한빛모바일,SQL Server,Standard,2016 SP2

On sheet 1, press `i`, type `scan.csv` and press Enter to see a preview:

    Shortfall: 18 → 8
    Suspended pins: 0 → 0
    Rows: 1 changed, 1 added
    There's no Count column, so each line counts as one installation.

    I2 SQL Server Standard 2016 at 한빛모바일: 25 → 2
    I12 SQL Server Standard 2016 SP2 at 한빛모바일: added with 1

Esc cancels. Enter applies it as one change, which `u` undoes.

The first line names each of the sheet's editable columns, in any order, and other columns are
ignored. Only a scan may leave out Count. Cells are read as if typed, without a leading `'`, but
Product and Reference can't be blank, and an installation such as `Big Sur` is imported and pointed
out as unclear. Any bad line refuses the whole file, and is listed by its row number.

| Sheet | Rows match by | Lines that match each other | The file speaks for each of its |
|-|-|-|-|
| 1 | product, edition, release, subsidiary | add up | pairs of product and subsidiary |
| 2 | reference, product, editions | are refused | pairs of reference and product |

Apostrophes at the start of a reference don't count in any of these, so `'21년 계약` is `21년 계약`, and a
reference with nothing else is blank. A row that matches keeps its own spelling of it.

A row that matches takes the file's count, and a purchase its releases, subsidiaries and dates too.
If several match, that's the one with the lowest id. **Every other row that the file speaks for drops
to 0.** What matches no row is added at the end. No row or pin is deleted.

## What is proved

A proof covers every input. `stet prove` checks the proofs.

### Of every allocation that's shown

The code that assigns the licenses isn't proved, so its answer is checked on every calculation, by
checks that are proved. If a check fails while an audit is opening, the program stops with an error.
If one fails in an edit, the program drops that change, says "A bug stopped the last change", and
goes on.

These statements are proved of any answer that passes. They start from the names and releases as they
were read, and end at the text of the sheets' cells.

- Each license covers at most one installation, and no installation is covered twice.
- A license only covers an installation of its product whose edition, release and subsidiary it
  lists, or an update of that release, and only between its dates.
- Apart from the pins, no rearrangement could cover more, and the total shortfall is the number
  installed less the number covered.
- Apart from the pins, the licenses that last longest are used first. Pick any day: no rearrangement
  could use more of the licenses that last until then, or more of those that never expire. So no
  unpinned installation takes a license while one that lasts longer, and allows it, lies unused.
- The same rows, with the same ids, in another order have the same total shortfall, and each
  purchase has the same Used figure.
- Each shortage group's "needs" and "has" are right, leaving out what's pinned. No unpinned license
  outside it allows any of its rows, so no rearrangement that keeps the pins could leave it less
  short. Every short row is in just one group, and the groups' shortfalls add up to the total.
- The allocation sheet has every license that's used and every pin. A pin there either holds or has
  a note. The ids, counts and groups on the other two sheets agree with it, and a purchase is called
  expired or not started just when its dates rule it out.

### Of pins, warnings and imports

- A pin holds exactly when the purchase's terms allow it and neither of its rows has more pinned than
  its count. So if all the pins can hold, they do.
- Given its names as they were read, a purchase is found to be unmatched exactly when the rule above
  says so. Its status is then never "valid", and no other purchase's is "unmatched".
- Given a file's lines as they were read and added up, an import makes the counts for each pair that
  the file speaks for add up to the file's, and leaves every other row as it was. Each row keeps its
  id and its place, and the pins, the other sheet and the audit date don't change.
- Previewing or canceling an import doesn't change the audit, and nor does applying a refused file.

### Of editing and saving

- Asking about a deletion, or declining it, doesn't change the audit.
- Swapping or sorting an audit's rows changes nothing but their order, and a new row gets an id that
  no other has.
- Undo brings back the audit as it was before the last change, redo reverses that, and a new change
  clears what could be redone.
- Every edit, undo and redo marks the audit as changed.
- When the screen closes, short of a crash or a kill, an audit with unsaved changes is saved, or else
  is rescued to a new file or printed.
- Your audit's file is only replaced after a check that it's still as this program last read or wrote
  it, and no other file is ever replaced. This trusts the standard library's file calls.

## What is only tested

A test covers only the cases that it tries. `stet test --scripts` runs the tests.

- **Names and releases.** Tests cover how a cell's text becomes a name, a release or a range, the order
  of releases, which words count as an update, and that spaces in a name don't count.
- **The allocation.** That the answer always passes the checks is tested on small audits with every
  kind of term. On those, the cost of pins and the figures in the evidence and the explanations are
  compared with an exhaustive search. That a group has no more rows than it should is tested too.
- **Unmatched purchases.** Tests cover which names are given, the warnings line, the evidence's line,
  and that the same purchases are unmatched in any order of the rows.
- **Imports.** Tests cover reading a file and adding up its lines, which files are refused, which
  spellings count as one pair, which row a line matches, the terms that a purchase takes and what the
  preview says. They also check that a second import changes nothing, and that the order of the lines
  doesn't change the shortfall.
- **The keys.** Tests cover which key does what, that only `y` confirms a deletion, and what it then
  deletes. The row keys and going back more than one change are compared with a plain list, and the
  limit of 200 changes is tested.
- **The screen and the evidence.** Tests cover the sheets' other columns, that the screen is kept up
  to date, and that the evidence says what the screen says.
- **Saving.** Tests cover the file's format, that each change is saved at once, and that a saved audit
  opens as it was. They include a power cut, a failing disk and two auditors on one file.

## Limits

### Results that can mislead

- A slip in a range, such as `..2091`, gets no warning, and nor do two ways of numbering one
  product's releases.
- A pin can raise a subscription's Used figure while licenses that last longer lie idle. There's no
  warning unless the pin also adds to the shortfall.
- Purchases with the same expiry share their turn by their ids, so their Used figures can depend on
  the order in which they were first entered or imported.
- No purchase can name an edition called `Unlimited`. It reads `Hanbit Co., Ltd.` as two subsidiaries.
- Read an import's preview. A scan whose counts are headed `Qty` counts each line as 1, and a file
  that's cut off in its last count keeps the digits that are left. A line of totals, or a second line
  of headings in a scan with no Count column, becomes an installation.
- An import can't tell apart two purchases with the same reference, product and editions, such as one
  contract's rows for two subsidiaries. A file with both is refused, and a file with either gives its
  terms to the row with the lower id and drops the other to 0.

### Editing and saving

- Typing a name that has `dy` in it, such as `Andy`, without pressing Enter first deletes the row.
  Undo brings it back.
- Confirming a pin without changing it can count as a change, and so clear what could be redone.
- On a screen of 80 by 24, Tab can hide every row. A second Tab brings them back.
- Only a save notices that something else has changed or deleted the audit's file. If that happens
  after your last save, your edits are lost with no warning. So are any that show as "NOT SAVED" when
  the program is killed or crashes.
- Another kind of program's write can be lost, if it comes just as this one saves.
- A save keeps a private file's permissions, but the evidence and a rescued audit get the usual ones.

### Time and memory

Every edit recalculates the whole audit. That takes about half a second for 5,000 purchases and
5,000 installation rows over 200 products, and six seconds for 20,000 of each, even if every
purchase has its own expiry. Having any pin about doubles that. Rows that all compete for one product
cost more: a second for 2,000 of each, and several seconds and 900 MB for 5,000. With one purchase
that covers 50,000 rows, an edit takes about a second on either sheet, and other keys don't keep you
waiting.

Undo keeps a copy of the audit for each of the last 200 changes. That can come to about 1 GB for
5,000 rows on each sheet, and 4.5 GB for 50,000 installation rows.

A scan of 200,000 lines reaches its preview in about a second if it adds 2,000 rows, 5 seconds if it
adds 50,000, and a minute and a half if every line is a new row.
