// An audit with all that follows from it. The screen and the evidence both read this one value, and
// it can only be made whole, so its results are never stale.
import ./allocation { Allocation, allocate }
import ./audit { Assignment, Audit, Installation, InstallationId, Purchase, PurchaseId }
import ./links { Link, add_up_to, joins, licenses_from, licenses_on }
import ./pins { Suspended }
import ./rules {
  between, goes_by_expiry, holding_pins, is_allowed, is_best, is_lawful, leaves_none_idle,
  pin_holds,
}
import ./shortages { Group, accounts_for, has_positions, is_true_of, left_short }
import ./unmatched { Mismatch, is_unmatched }

pub type Coverage {
  pub readonly audit: Audit,
  pub readonly allocation: Allocation,
  pub readonly groups: List<Group>,
  pub readonly suspended: List<Suspended>,
  // In the order of the installations' rows.
  pub readonly links: List<Link>,
  // How many more installations could be covered if there were no pins.
  pub readonly cost_of_pins: Int,
  // The rows that may have been misread.
  pub readonly unclear_purchases: List<PurchaseId>,
  pub readonly unclear_installations: List<InstallationId>,
  // The purchases that may have a slip, in the order of their rows.
  pub readonly unmatched: Map<PurchaseId, List<Mismatch>>,
  group_positions: Map<InstallationId, Size>,
  purchase_positions: Map<PurchaseId, Size>,
  installation_positions: Map<InstallationId, Size>,
}
  // The allocation is this audit's.
  claim @allocation.pinned == holding_pins(@audit)
  claim is_lawful(@audit, @allocation.pinned + @allocation.assigned)
  claim is_best(@audit, @allocation.pinned, @allocation.assigned)
  claim goes_by_expiry(@audit, @allocation.pinned, @allocation.assigned)
  claim leaves_none_idle(@audit, @allocation.pinned, @allocation.assigned)
  claim @allocation.shortfall
    == @audit.installations.sum(row => row.count) - @allocation.tally.total
  claim @suspended.map(one => one.pin) == @audit.pins.filter(pin => not pin_holds(@audit, pin))
  // The links say what the allocation and the pins do.
  claim add_up_to(@links, @allocation.pinned + @allocation.assigned)
  claim every link in @links {
    link.pinned == between(@audit.pins, link.purchase, link.installation)
  }
  claim every pin in @audit.pins { @links.any(link => joins(link, pin)) }
  claim every link in @links {
    (link.fault is not none)
      == @audit.pins.any(pin => joins(link, pin) and not pin_holds(@audit, pin))
  }
  // A reader who has only the links finds no license counted twice, none used against its terms,
  // and no pin broken without a word.
  claim every row in @audit.purchases { licenses_from(@links, row.id) <= row.count }
  claim every row in @audit.installations { licenses_on(@links, row.id) <= row.count }
  claim every link in @links {
    link.licenses == 0 or is_allowed(@audit, Assignment {
      purchase: link.purchase,
      installation: link.installation,
      count: 0,
    })
  }
  claim every link in @links { link.fault is not none or link.pinned <= link.licenses }
  // Each group's figures are right, and however the unpinned licenses were assigned, it would be at
  // least that short.
  claim every group in @groups { is_true_of(@audit, @allocation.pinned, group) }
  claim every group in @groups {
    every other: List<Assignment> {
      if is_lawful(@audit, @allocation.pinned + other) {
        left_short(@audit, group, @allocation.pinned + other) >= group.needed - group.available
      }
    }
  }
  claim has_positions(@groups, @group_positions)
  claim every id, at in @purchase_positions {
    at < @audit.purchases.size and @audit.purchases[at].id == id
  }
  claim every id, at in @installation_positions {
    at < @audit.installations.size and @audit.installations[at].id == id
  }
  claim accounts_for(@audit, @allocation, @groups)
  claim every row in @audit.purchases {
    @unmatched.has(row.id) == is_unmatched(@audit, @allocation, row)
  }

pub fn Coverage.new(take audit: Audit) -> Coverage {
  claim result.audit == audit

  allocation = allocate(audit)
  groups = shortages.groups(audit, allocation)
  suspended = pins.suspended(audit)
  cost_of_pins = if allocation.pinned.is_empty() {
    0
  } else {
    allocation.shortfall - allocate(audit.without_pins()).shortfall
  }

  group_positions = shortages.positions(groups)
  if not shortages.check_totals(audit, allocation, groups, group_positions) {
    panic("the groups don't add up to the shortfall")
  }

  prove every group in groups {
    every other: List<Assignment> {
      if is_lawful(audit, allocation.pinned + other) {
        left_short(audit, group, allocation.pinned + other) >= group.needed - group.available
      }
    }
  } by {
    shortages.nothing_outside_helps(audit, allocation.pinned, group, other)
  }

  installation_positions = audit.installation_positions()
  lines =
    links.find(audit, installation_positions, allocation.pinned + allocation.assigned, suspended)
  prove every link in lines { link.fault is not none or link.pinned <= link.licenses } by {
    holding_pins_are_kept(audit, allocation.assigned, link)
  }

  unclear_purchases = audit.purchases.filter(row => not row.has_clear_terms()).map(row => row.id)
  unclear_installations = audit.installations.filter(row => not row.is_clear()).map(row => row.id)
  Coverage {
    audit,
    allocation,
    groups,
    suspended,
    links: lines,
    cost_of_pins,
    unclear_purchases,
    unclear_installations,
    unmatched: unmatched.find(audit, allocation),
    group_positions,
    purchase_positions: audit.purchase_positions(),
    installation_positions,
  }
}

proof fn holding_pins_are_kept(audit: Audit, assigned: [Assignment], link: Link) {
  claim audit.pins.any(pin => joins(link, pin) and not pin_holds(audit, pin))
    or between(audit.pins, link.purchase, link.installation)
      <= between(holding_pins(audit) + assigned, link.purchase, link.installation)
}

// These don't search, so they can be called for every link.
pub fn Coverage.purchase(self, id: PurchaseId) -> read Purchase {
  claim result.id == id

  @audit.purchases[@purchase_positions[id]]
}

pub fn Coverage.installation(self, id: InstallationId) -> read Installation {
  claim result.id == id

  @audit.installations[@installation_positions[id]]
}

pub fn Coverage.installed(self) -> Int { @audit.installations.sum(row => row.count) }

pub fn Coverage.short(self, row: Installation) -> Int {
  row.count - @allocation.tally.covered(row.id)
}

pub fn Coverage.unused(self, row: Purchase) -> Int { row.count - @allocation.tally.used(row.id) }

// Returns a position in `groups`.
pub fn Coverage.group_of(self, id: InstallationId) -> Size? {
  claim match result {
    some(at) => at < @groups.size and @groups[at].installations.has(id)
    none => not @groups.any(group => group.installations.has(id))
  }

  try @group_positions.get(id)
}

pub fn group_label(position: Size) -> Text { "G{position + 1}" }
