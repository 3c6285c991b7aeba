# Software License Coverage Table

A full-screen table for auditors. You enter or import purchases and installation counts, and it
covers as many installations as the licenses' terms allow, moving flexible licenses aside where that
helps. Select a shortage to see the group that competes for too few licenses, and export the result
as evidence.

    stet build -o tmp/license-table
    cp examples/telecom.json tmp/audit.json
    tmp/license-table tmp/audit.json

Name a file that isn't there to start a new audit. Every change is saved as it's made.

```
Audit date 2027-01-07   Installed 2,143   Covered 2,125   Short 18
 1 Installations  2 Purchases  3 Allocation

ID  Product         Edition    Release Subsidiary Count Covered Short Group
I1  SQL Server      Standard   2019    본사          45      45     0 G1
I2  SQL Server      Standard   2016    한빛모바일    25      15    10 G1
I3  SQL Server      Enterprise 2019    본사          24      24     0 G1
I4  SQL Server      Enterprise 2017    한빛미디어    18      16     2 G1

Group G1 is 12 short at best: it needs 112 licenses and has 100.
Competing installations
  I1 SQL Server Standard 2019 at 본사: needs 45, covered
  I2 SQL Server Standard 2016 at 한빛모바일: needs 25, short 10
  I3 SQL Server Enterprise 2019 at 본사: needs 24, covered
  I4 SQL Server Enterprise 2017 at 한빛미디어: needs 18, short 2
```

## Keys

| Key | What it does |
|-|-|
| `1` `2` `3` | Show the installations, the purchases or the allocation |
| arrows, a click | Move to a cell |
| Enter | Edit the cell. Typing replaces it, Left amends it, Tab goes on and Esc cancels |
| `a` `c` `d` | Add, copy or delete a row. On sheet 3, `d` removes a pin |
| `y` | Confirm the deletion that `d` asks about. Any other key, or a click, cancels it |
| `[` `]`, `s` `S` | Move the row, or sort by the column |
| `t` | Set the audit date |
| `n` | Go to the next shortage |
| Tab | Enlarge and scroll the explanation, or go back |
| `p` | Pin some of a purchase's licenses to this installation |
| `i` | Import a .csv file from the working folder into sheet 1 or 2 |
| `x` | Export `evidence-DATE.csv` to the working folder |
| `u` `r` | Undo or redo |
| `?`, `q` | List the keys, or quit |

Cells take Hangul, but switch the input method to English for the letter keys.

## What a purchase permits

| Column | Examples |
|-|-|
| Editions, Subsidiaries | `Standard, Enterprise`, `본사, 한빛모바일`, or `*` for any |
| Releases | `2019` for that and its updates, `..2019` for that and older, `2016..2019`, `2016~2019`, `XP, 7..10`, `*` |
| Starts, Expires | `2027-06-30`, `2027.6.30`, `20270630`, or blank for no limit |

The usual terms in words, such as `2019 and older`, `2019 이하` or `Standard or Web`, are refused. Any
other text is taken as one name, so check the terms that the explanation spells out. If a release
really has other words in its name, join them with `_`, as in `8_Stream`.

Spaces don't count in a product, an edition or a subsidiary, so `한빛 모바일` is `한빛모바일`. A name is
still shown, saved and exported with its spaces.

Releases go by age: 2008 RC1, 2008, 2008 SP2, 2008 R2, 2012. A release that a term names, alone or as
the newest end of a range, also permits its updates. An update is that same release followed by one
or more of these, and nothing else:

- SP, CU, Update (or `u`), Patch, FP, SR or Build, with its number, such as 2, 1.1 or 3c
- LTS
- a half-year tag, such as 22H2

So `..2008` permits 2008 SP2, but not 2008 R2, and `10` doesn't permit 10 21H2 LTSC. A term that names
an update stops there: `..8 Update 202` leaves out 8u391.

`10.0 22H2` is `10 22H2`. Half-year tags come after a release's other updates, but before its R2 and
any further number: 10, 10 SP2, 10 21H2, 10 22H2, 10 R2, 10.1.

**Each product's releases need one way of numbering.** Nothing can tell how a tag alone, such as
`22H2`, compares with `1909`, or how a tag compares with a build number. So `..1909` permits 22H2,
and `..10 21H2` permits 10 Build 19045, with no warning.

A further number isn't an update. Releases go by their numbers, so 5.01 is 5.1, `..8` leaves out 8.4,
and `..19c` leaves out 19.3. To permit all of release 8, write `8..8.999`.

## Which licenses are used first

The ones that last longest. The purchases that never expire go first, and between them cover as many
installations as they can. Then those with the latest expiry cover as many of the rest as they can,
and so on to the soonest. So with 120 installations, a subscription for 100 and 80 licenses that
never expire, the subscription's Used figure is 40.

Purchases with the same expiry take their turn together, and moving or sorting rows doesn't change
how they share it. A start date plays no part in the order, but a purchase covers nothing outside
its dates. Pins come before all the turns, so a pinned license is used even if one that lasts longer
isn't.

## Unmatched purchases

A slip in a purchase, such as `SQL Sever` or `Standard/Enterprise`, looks like a shortage. So a
purchase that's between its dates and has a count above 0 is pointed out as unmatched if:

- no installation has its product, and the audit has a shortfall; or
- its product has a shortfall, and it lists an edition that no installation of that product has, a
  single release that permits none of them, or a subsidiary that no installation of any product has.

The warnings line says "2 purchases unmatched (see P1)", each one's explanation gives the names, and
the evidence's summary lists their ids. A range or a term of `*` is never unmatched. It's only a
warning, and changes no figure.

## Importing from a spreadsheet

Save the spreadsheet as "CSV UTF-8" in the working folder. Say that this is `scan.csv`:

    Host,Subsidiary,Product,Edition,Release
    db1,한빛모바일,SQL Server,Standard,2016
    db2,한빛모바일,SQL Server,Standard,2016
    db3,한빛모바일,SQL Server,Standard,2016 SP2

On sheet 1, press `i`, type `scan.csv` and press Enter to see a preview:

    Shortfall: 18 → 8
    Suspended pins: 0 → 0
    Rows: 1 changed, 1 added
    There's no Count column, so each line counts as one installation.

    I2 SQL Server Standard 2016 at 한빛모바일: 25 → 2
    I12 SQL Server Standard 2016 SP2 at 한빛모바일: added with 1

Esc cancels. Enter applies it as one change, which `u` undoes.

The first line names each of the sheet's editable columns, in any order, and other columns are
ignored. Only a scan may leave out Count. Cells are read as if typed, without a leading `'`, but
Product and Reference can't be blank, and an installation such as `Big Sur` is imported and pointed
out as unclear. Any bad line refuses the whole file, and is listed by its row number.

| Sheet | Rows match by | Lines that match each other | The file speaks for each of its |
|-|-|-|-|
| 1 | product, edition, release, subsidiary | add up | pairs of product and subsidiary |
| 2 | reference, product, editions | are refused | pairs of reference and product |

Apostrophes at the start of a reference don't count in any of these, so `'21년 계약` is `21년 계약`, and a
reference with nothing else is blank. A row that matches keeps its own spelling of it.

A row that matches takes the file's count, and a purchase its releases, subsidiaries and dates too.
If several match, that's the one with the lowest id. **Every other row that the file speaks for drops
to 0.** What matches no row is added at the end. No row or pin is deleted.

## How sure it is

**Checked on every calculation, by checks that are proved.** The code that assigns the licenses isn't
proved, so its answer is checked before it's shown. If a check failed, the program would stop with an
error. For any answer that passes, these are proved:

- Each license covers at most one installation, and no installation is covered twice.
- A license only covers an installation of its product whose edition, release and subsidiary it
  lists, or an update of that release, and only between its dates. This starts from the terms as they
  were read. Turning what you type into a name, a release or a range is only tested, and so are the
  order of releases, which words count as an update, and that spaces in a name don't count.
- Apart from the pins, no rearrangement could cover more, and the total shortfall is the number
  installed less the number covered.
- Apart from the pins, the licenses that last longest are used first. Pick any day: no rearrangement
  could use more of the licenses that last until then, or more of those that never expire. So no
  unpinned installation takes a license while one that lasts longer, and allows it, lies unused.
- The same rows, with the same ids, in another order have the same total shortfall, and each
  purchase has the same Used figure.
- Each shortage group's "needs" and "has" are right, leaving out what's pinned. No unpinned license
  outside it allows any of its rows, so no rearrangement that keeps the pins could leave it less
  short. Every short row is in just one group, and the groups' shortfalls add up to the total. That a
  group has no more rows than it should is only tested.
- The allocation sheet has every license that's used and every pin. A pin there either holds or has
  a note. The ids, counts and groups on the other two sheets agree with it, and a purchase is called
  expired or not started just when its dates rule it out. This stops at the cells' text: keeping
  them up to date on the screen, and writing them to the evidence, are only tested.

**Proved.**

- A pin holds exactly when the purchase's terms allow it and neither of its rows has more pinned than
  its count. So if all the pins can hold, they do.
- A purchase is found to be unmatched exactly when the rule above says so, starting from its names as
  they were read. Its status is then never "valid", and no other purchase's is "unmatched". Which
  names are given, the warnings line, the evidence's line, and that the same purchases are unmatched
  in any order of the rows, are only tested.
- After an import, the counts for each pair that the file speaks for add up to the file's, and every
  other row is as it was. Each row keeps its id and its place, and the pins, the other sheet and the
  audit date don't change. This starts from the lines as they were read and added up, which is only
  tested. So are which spellings count as one pair, which row a line matches, the terms that a
  purchase takes, what the preview says, that a second import changes nothing, and that the order of
  the lines doesn't change the shortfall.
- Previewing or canceling an import doesn't change the audit, and nor does Enter on a refused file.
  Which files are refused, and which key does what, are only tested.
- Asking about a deletion, or declining it, doesn't change the audit. That only `y` confirms one, and
  what it then deletes, are only tested.
- Moving or sorting rows changes nothing but their order, and a new row gets an id that no other has.
  That the row keys do just that, and no more, is only tested.
- Undo brings back the audit as it was before the last change, redo reverses that, and a new change
  clears what could be redone. Going back more than one change, and the limit of 200, are only
  tested.
- Every edit, undo and redo marks the audit as changed. That the screen then saves it at once is only
  tested.
- When the screen closes, an audit with unsaved changes is saved, or else rescued to a new file or
  printed. This doesn't cover a crash or a kill, or something else changing or deleting the file after
  your last save. That a saved audit opens as it was is only tested.
- Your audit's file is only replaced after a check that it's still as this program last read or wrote
  it, and no other file is ever replaced. This trusts the standard library's file calls. A write by
  another kind of program just after that check can be lost.

**Only tested.** That the answer always passes the checks is tested on small audits with every kind
of term. On those, the cost of pins and the figures in the evidence and the explanations are compared
with an exhaustive search. The evidence is also compared with the screen, and undo and the row
keys with a plain list. Reading cells, the sheets' other columns, the screen, the file's format and
saving have tests, which include a power cut, a failing disk and two auditors on one file.

Every edit recalculates the whole audit. That takes about half a second for 5,000 purchases and
5,000 installation rows over 200 products, and six seconds for 20,000 of each, even if every
purchase has its own expiry. Rows that all compete for one product cost more: a second for 2,000 of
each, and several seconds and 900 MB for 5,000. With one purchase that covers 50,000 rows, an edit
takes about a second on either sheet, and other keys don't keep you waiting.

A scan of 200,000 lines reaches its preview in about a second if it adds 2,000 rows, 5 seconds if it
adds 50,000, and a minute and a half if every line is a new row.
