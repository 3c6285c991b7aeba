// Says in words why a row is covered or short.
import ./audit { Installation, Purchase }
import ./coverage { Coverage, group_label }
import ./links { Link }
import ./names { NameTerm }
import ./sheets { PurchaseColumn, Tone, describe }
import ./tally { Tally }
import ./unmatched { Mismatch }

pub data Line { text: Text, tone: Tone = :plain, is_heading: Bool = false }

pub data Explanation { title: Text, lines: List<Line> }

fn Explanation.add_section(edit self, heading: Str, items: [Line]) {
  if items.is_empty() { return }
  @lines.push(Line { text: heading, is_heading: true })
  for item in items { @lines.push(Line { ..item, text: "  {item.text}" }) }
}

pub fn installation(coverage: Coverage, row: Installation) -> Explanation {
  var explanation = Explanation { title: installation_name(row), lines: [] }
  if not row.is_clear() {
    explanation.lines.push(Line {
      text: "A value looks like a list or a range, but is read as one. Type it again.",
      tone: :warning,
    })
  }

  if coverage.group_of(row.id) is some(position) {
    add_group(edit explanation, coverage, position)
  } else {
    explanation.lines.push(Line {
      text: "Covered: {row.count.with_commas()} of {row.count.with_commas()}.",
    })
  }

  links = coverage.links.filter(link => link.installation == row.id)
  explanation.add_section(
    "Assigned to {row.id.label()}",
    links.map(link => link_line(link, purchase_name(coverage.purchase(link.purchase)))),
  )

  if coverage.group_of(row.id) is not none { add_near_misses(edit explanation, coverage, row) }
  explanation
}

fn add_group(edit explanation: Explanation, coverage: Coverage, position: Size) {
  group = coverage.groups[position]
  pinned = Tally(coverage.allocation.pinned)
  verdict = "Group {group_label(position)} is {group.shortfall().with_commas()} short at best"
  reason = "it needs {licenses(group.needed)} and has {group.available.with_commas()}"
  explanation.lines.push(Line { text: "{verdict}: {reason}.", tone: :short })

  rivals = coverage.audit.installations.filter(row => coverage.group_of(row.id) == position)
  explanation.add_section("Competing installations", rivals.map(row => {
    short = coverage.short(row)
    need = beside_pins(row.count, pinned.covered(row.id))
    outcome = if short > 0 { "short {short.with_commas()}" } else { "covered" }
    Line {
      text: "{installation_name(row)}: needs {need}, {outcome}",
      tone: if short > 0 { :short } else { :plain },
    }
  }))

  shared = Set.of(group.purchases)
  purchases = coverage.audit.purchases.filter(row => shared.has(row.id))
  explanation.add_section("Licenses that they can use", purchases.map(row => Line {
    text: "{purchase_name(row)}: has {beside_pins(row.count, pinned.used(row.id))}, for {terms(row)}",
  }))
}

fn beside_pins(count: Int, pinned: Int) -> Text {
  unpinned = (count - pinned).with_commas()
  if pinned > 0 { "{unpinned} (besides {pinned.with_commas()} pinned)" } else { unpinned }
}

// Lists the purchases of the row's product that can't lower its shortage, and why not.
fn add_near_misses(edit explanation: Explanation, coverage: Coverage, row: Installation) {
  purchases = coverage.audit.purchases.filter(purchase => purchase.product.matches(row.product))
  if purchases.is_empty() {
    explanation.lines.push(Line { text: "No purchase names this product.", tone: :warning })
  }

  pinned = Tally(coverage.allocation.pinned)
  explanation.add_section(
    "Purchases that can't help {row.id.label()}",
    purchases.filter_map(purchase => {
      name = purchase_name(purchase)
      if purchase.objection(row, coverage.audit.date) is some(reason) {
        Line {
          text: "{name} ({coverage.unused(purchase).with_commas()} unused): {reason.message()}",
        }
      } else if purchase.count == 0 {
        Line { text: "{name}: its count is 0" }
      } else if purchase.count == pinned.used(purchase.id) {
        Line { text: "{name}: all of its licenses are pinned" }
      } else {
        none
      }
    }),
  )
}

pub fn purchase(coverage: Coverage, row: Purchase) -> Explanation {
  used = coverage.allocation.tally.used(row.id)
  var explanation = Explanation {
    title: purchase_name(row),
    lines: [
      Line { text: "Permits {terms(row)}. {used.with_commas()} of {licenses(row.count)} used." },
    ],
  }

  if row.date_objection(coverage.audit.date) is some(reason) {
    explanation.lines.push(Line {
      text: "It covers nothing on the audit date: {reason.message()}.",
      tone: :warning,
    })
  }

  if not row.has_clear_terms() {
    explanation.lines.push(Line {
      text: "A term is a backward range, or looks like several but is read as one name. Type it again.",
      tone: :warning,
    })
  }

  if coverage.unmatched.get(row.id) is some(mismatches) {
    explanation.add_section("Unmatched names", mismatches.map(one => mismatch_line(one)))
  }

  if coverage.groups.find_where(group => group.purchases.has(row.id)) is some(position) {
    add_group(edit explanation, coverage, position)
  }

  links = coverage.links.filter(link => link.purchase == row.id)
  explanation.add_section(
    "Assigned from {row.id.label()}",
    links.map(link => link_line(link, installation_name(coverage.installation(link.installation)))),
  )

  explanation
}

fn mismatch_line(mismatch: Mismatch) -> Line {
  (column, reason): (PurchaseColumn, Text) = match mismatch {
    :product(name) if name.is_blank() => (:product, "it's blank, so it matches no installation")
    :product(name) => (:product, "no installation has {name}")
    :edition(name) => (:editions, "no installation of this product has {name}")
    :release(release) => (:releases, "no installation of this product has {release} or its updates")
    :subsidiary(name) => (:subsidiaries, "no installation has {name}")
  }

  Line { text: "{column.title}: {reason}", tone: :warning }
}

fn link_line(link: Link, other_end: Str) -> Line {
  text = "{other_end}: {link.licenses.with_commas()}"
  pinned = link.pinned.with_commas()
  if link.fault is some(fault) {
    Line { text: "{text} (a pin of {pinned} is suspended: {fault.message()})", tone: :warning }
  } else {
    Line { text: if link.pinned > 0 { "{text} ({pinned} pinned)" } else { text } }
  }
}

fn licenses(count: Int) -> Text {
  "{count.with_commas()} {if count == 1 { "license" } else { "licenses" }}"
}

fn installation_name(row: Installation) -> Text { "{row.id.label()} {describe(row)}" }

pub fn offer(row: Purchase) -> Text {
  "{purchase_name(row)}: has {row.count.with_commas()}, for {terms(row)}"
}

fn purchase_name(row: Purchase) -> Text {
  if row.reference.is_blank() { row.id.label() } else { "{row.id.label()} {row.reference}" }
}

// Returns a phrase such as "Standard or Web, 2019 and its updates, any subsidiary".
fn terms(row: Purchase) -> Text {
  editions = either(row.editions, "any edition")
  subsidiaries = either(row.subsidiaries, "any subsidiary")
  "{editions}, {row.releases.in_words()}, {subsidiaries}"
}

fn either(term: NameTerm, if_unrestricted: Str) -> Text {
  match term {
    :unrestricted => if_unrestricted
    :only(names) => names.map(name => "{name}").join(" or ")
  }
}
