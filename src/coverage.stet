// An audit with all that follows from it. The screen and the evidence both read this one value, and
// it can only be made whole, so its results are never stale.
import ./allocation { Allocation, allocate }
import ./audit { Assignment, Audit, Installation, InstallationId, Purchase, PurchaseId }
import ./pins { Fault, Suspended }
import ./shortages { Group }

// A purchase and an installation that have licenses or a pin between them. `licenses` includes the
// pinned ones, unless the pin has a fault.
pub data Link {
  installation: InstallationId,
  purchase: PurchaseId,
  licenses: Int = 0,
  pinned: Int = 0,
  fault: Fault? = none,
}

pub type Coverage {
  pub readonly audit: Audit,
  pub readonly allocation: Allocation,
  pub readonly groups: List<Group>,
  pub readonly suspended: List<Suspended>,
  // In the order of the installations' rows.
  pub readonly links: List<Link>,
  // How many more installations could be covered if there were no pins.
  pub readonly cost_of_pins: Int,
  // How many purchases have a term that may have been misread.
  pub readonly unclear_count: Size,
  group_positions: Map<InstallationId, Size>,
}

pub fn Coverage.new(take audit: Audit) -> Coverage {
  claim result.audit == audit

  allocation = allocate(audit)
  groups = shortages.groups(audit, allocation)
  suspended = pins.suspended(audit)
  links = find_links(audit, allocation, suspended)
  cost_of_pins = if allocation.pinned.is_empty() {
    0
  } else {
    allocation.shortfall - allocate(audit.without_pins()).shortfall
  }

  var group_positions = Map<InstallationId, Size>()
  for position, group in groups {
    for id in group.installations { group_positions[id] = position }
  }

  unclear_count = audit.purchases.count(row => not row.has_clear_terms())
  Coverage {
    audit,
    allocation,
    groups,
    suspended,
    links,
    cost_of_pins,
    unclear_count,
    group_positions,
  }
}

fn find_links(audit: Audit, allocation: Allocation, suspended: [Suspended]) -> List<Link> {
  var links = Map<(InstallationId, PurchaseId), Link>()
  for one in allocation.pinned + allocation.assigned {
    link_between(edit links, one).licenses += one.count
  }

  for pin in audit.pins { link_between(edit links, pin).pinned += pin.count }
  for one in suspended { link_between(edit links, one.pin).fault = one.fault }

  var rows = Map<InstallationId, Size>()
  for position, row in audit.installations { rows[row.id] = position }
  links.values().sorted_by(link => (rows[link.installation], link.purchase))
}

fn link_between(
  edit links: Map<(InstallationId, PurchaseId), Link>,
  rows: Assignment,
) -> edit Link {
  (installation, purchase) = (rows.installation, rows.purchase)
  links.get_or_insert((installation, purchase), Link { installation, purchase })
}

pub fn Coverage.installed(self) -> Int { @audit.installations.sum(row => row.count) }

pub fn Coverage.short(self, row: Installation) -> Int {
  row.count - @allocation.tally.covered(row.id)
}

pub fn Coverage.unused(self, row: Purchase) -> Int { row.count - @allocation.tally.used(row.id) }

// Returns a position in `groups`.
pub fn Coverage.group_of(self, id: InstallationId) -> Size? { try @group_positions.get(id) }

pub fn group_label(position: Size) -> Text { "G{position + 1}" }
