# Software License Coverage Table

A full-screen table for auditors. You enter purchases and installation counts, and it covers as many
installations as the licenses' terms allow, moving flexible licenses aside where that helps. Select
a shortage to see the group that competes for too few licenses, and export the result as evidence.

    stet build -o tmp/license-table
    cp examples/telecom.json tmp/audit.json
    tmp/license-table tmp/audit.json

Name a file that isn't there to start a new audit. Every change is saved as it's made.

```
Audit date 2027-01-07   Installed 2,143   Covered 2,125   Short 18
 1 Installations  2 Purchases  3 Allocation

ID  Product         Edition    Release Subsidiary Count Covered Short Group
I1  SQL Server      Standard   2019    본사          45      45     0 G1
I2  SQL Server      Standard   2016    한빛모바일    25      15    10 G1
I3  SQL Server      Enterprise 2019    본사          24      24     0 G1
I4  SQL Server      Enterprise 2017    한빛미디어    18      16     2 G1

Group G1 is 12 short at best: it needs 112 licenses and has 100.
Competing installations
  I1 SQL Server Standard 2019 at 본사: needs 45, covered
  I2 SQL Server Standard 2016 at 한빛모바일: needs 25, short 10
  I3 SQL Server Enterprise 2019 at 본사: needs 24, covered
  I4 SQL Server Enterprise 2017 at 한빛미디어: needs 18, short 2
```

## Keys

| Key | What it does |
|-|-|
| `1` `2` `3` | Show the installations, the purchases or the allocation |
| arrows, a click | Move to a cell |
| Enter | Edit the cell. Typing replaces it, Left amends it, Tab goes on and Esc cancels |
| `a` `c` `d` | Add, copy or delete a row. On sheet 3, `d` removes a pin |
| `[` `]`, `s` `S` | Move the row, or sort by the column |
| `t` | Set the audit date |
| `n` | Go to the next shortage |
| Tab | Enlarge and scroll the explanation, or go back |
| `p` | Pin some of a purchase's licenses to this installation |
| `x` | Export `evidence-DATE.csv` to the working folder |
| `u` `r` | Undo or redo |
| `?`, `q` | List the keys, or quit |

Cells take Hangul, but switch the input method to English for the letter keys.

## What a purchase permits

| Column | Examples |
|-|-|
| Editions, Subsidiaries | `Standard, Enterprise`, `본사, 한빛모바일`, or `*` for any |
| Releases | `2019` for that and its updates, `..2019` for that and older, `2016..2019`, `2016~2019`, `XP, 7..10`, `*` |
| Starts, Expires | `2027-06-30`, `2027.6.30`, `20270630`, or blank for no limit |

The usual terms in words, such as `2019 and older`, `2019 이하` or `Standard or Web`, are refused. Any
other text is taken as one name, so check the terms that the explanation spells out. If a release
really has other words in its name, join them with `_`, as in `8_Stream`.

Spaces don't count in a product, an edition or a subsidiary, so `한빛 모바일` is `한빛모바일`. A name is
still shown, saved and exported with its spaces.

Releases go by age: 2008 RC1, 2008, 2008 SP2, 2008 R2, 2012. A release that a term names, alone or as
the newest end of a range, also permits its updates. An update is that same release followed by one
or more of these, and nothing else:

- SP, CU, Update (or `u`), Patch, FP, SR or Build, with its number, such as 2, 1.1 or 3c
- LTS
- a half-year tag, such as 22H2

So `..2008` permits 2008 SP2, but not 2008 R2, and `10` doesn't permit 10 21H2 LTSC. A term that names
an update stops there: `..8 Update 202` leaves out 8u391.

A further number isn't an update. Releases go by their numbers, so 5.01 is 5.1, `..8` leaves out 8.4,
and `..19c` leaves out 19.3. To permit all of release 8, write `8..8.999`.

## Unmatched purchases

A slip in a purchase, such as `SQL Sever` or `Standard/Enterprise`, looks like a shortage. So a
purchase that's between its dates and has a count above 0 is pointed out as unmatched if:

- no installation has its product, and the audit has a shortfall; or
- its product has a shortfall, and it lists an edition that no installation of that product has, a
  single release that permits none of them, or a subsidiary that no installation of any product has.

The warnings line says "2 purchases unmatched (see P1)", each one's explanation gives the names, and
the evidence's summary lists their ids. A range or a term of `*` is never unmatched. It's only a
warning, and changes no figure.

## How sure it is

**Checked on every calculation, by checks that are proved.** The maximum flow itself isn't proved.
Its answer is checked before it's used, and one that failed would stop with an error and not be
shown. It's proved of any answer that passes that:

- Each license covers at most one installation, and no installation is covered twice.
- A license only covers an installation of its product whose edition, release and subsidiary it
  lists, or an update of that release, and only between its dates. This starts from the terms as they
  were read. Turning what you type into a name, a release or a range is only tested, and so are the
  order of releases, which words count as an update, and that spaces in a name don't count.
- Apart from the pins, no rearrangement could cover more, and the total shortfall is the number
  installed less the number covered.
- The same rows in another order have the same total shortfall.
- Each shortage group needs and has the numbers that it gives, and no unpinned license outside it
  allows any of its rows, so no rearrangement could leave it less short. Every short row is in just
  one group, and the groups' shortfalls add up to the total. That a group has no more rows than it
  should is only tested.
- The allocation sheet has every license that's used and every pin. A pin there is either kept or has
  a note. The ids, counts and groups on the other two sheets agree with it, and a purchase is called
  expired or not started just when its dates rule it out. This stops at the cells' text: keeping
  them up to date on the screen, and writing them to the evidence, are only tested.

**Proved.**

- A pin is kept exactly when its terms allow it and neither of its rows has too many pinned, so if
  all the pins can be kept, they are.
- A purchase is found to be unmatched exactly when the rule above says so, starting from its names as
  they were read. Its status is then never "valid", and no other purchase's is "unmatched". Which
  names are given, the warnings line, the evidence's line, and that the same purchases are unmatched
  in any order of the rows, are only tested.
- The functions that move and sort rows change nothing but their order, and a new row gets an id
  that no other has.
- Undo brings back the audit as it was before the last change, redo reverses that, and a new change
  clears what could be redone. Going back more than one change, and the limit of 200, are only
  tested.
- Every edit, undo and redo marks the audit as changed. That the screen then saves it at once is only
  tested.
- When the screen closes, the audit is either the one that was opened or last saved, or else it's
  rescued to a new file or printed. This doesn't cover a crash or a kill.
- The audit's file is only replaced by a call that first compares it with what this program last read
  or wrote, and other files are only written by a call that won't replace one. Those calls are the
  standard library's. A write by another kind of program just after that comparison can be lost.

**Only tested.** That the flow always passes the checks, the cost of pins, and the figures in the
evidence and the explanations are compared with an exhaustive search on small audits, which have
every kind of term. The evidence is also compared with the screen, and undo and the row keys with a
plain list. Reading cells, the sheets' other columns, the screen, the file's format and saving have
tests, which include a power cut, a failing disk and two auditors on one file.

Every edit recalculates the whole audit. That takes about half a second for 5,000 purchases and
5,000 installation rows over 200 products, and six seconds for 20,000 of each. Rows that all compete
for one product cost more: a second for 2,000 of each, and several seconds and 650 MB for 5,000.
