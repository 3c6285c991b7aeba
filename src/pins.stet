// Decides which of the auditor's pins hold. One that doesn't is suspended: it stays in the audit,
// but covers nothing and reserves nothing.
import ./audit { Assignment, Audit, Installation, InstallationId, Objection, Purchase, PurchaseId }
import ./rules { allowed_pins, covered, holding_pins, is_allowed, is_lawful, pin_holds, used }
import ./tally { Tally }

// If a row's pins add up to too many, they're all suspended, since any choice among them would be
// arbitrary.
pub type Fault = not_allowed(Objection) | too_few_licenses | too_few_installations

pub fn Fault.message(self) -> Text {
  match self {
    :not_allowed(reason) => reason.message()
    :too_few_licenses => "more are pinned than were purchased"
    :too_few_installations => "more are pinned than are installed"
  }
}

// Pins and assignments are checked before there's a Coverage, which is what finds a row everywhere
// else.
fn search_purchases(audit: Audit, id: PurchaseId) -> read Purchase {
  audit.purchases.first_where(row => row.id == id) else panic("an id comes from this audit")
}

fn search_installations(audit: Audit, id: InstallationId) -> read Installation {
  audit.installations.first_where(row => row.id == id) else panic("an id comes from this audit")
}

pub fn objection(audit: Audit, assignment: Assignment) -> Objection? {
  claim (result is none) == is_allowed(audit, assignment)

  purchase = search_purchases(audit, assignment.purchase)
  purchase.objection(search_installations(audit, assignment.installation), audit.date)
}

spec fn adds_up(tally: Tally, assignments: [Assignment]) -> Bool {
  (every id: PurchaseId { tally.used(id) == used(assignments, id) })
    and (every id: InstallationId { tally.covered(id) == covered(assignments, id) })
}

// Adds up the pins that the terms allow. The others don't count against a row.
fn allowed_totals(audit: Audit) -> Tally {
  claim adds_up(result, allowed_pins(audit))

  Tally(audit.pins.filter(pin => objection(audit, pin) is none))
}

fn fault(audit: Audit, allowed: Tally, pin: Assignment) -> Fault? {
  claim if adds_up(allowed, allowed_pins(audit)) { (result is none) == pin_holds(audit, pin) }

  if objection(audit, pin) is some(reason) { return :not_allowed(reason) }
  if allowed.used(pin.purchase) > search_purchases(audit, pin.purchase).count {
    return :too_few_licenses
  }

  if allowed.covered(pin.installation) > search_installations(audit, pin.installation).count {
    return :too_few_installations
  }

  none
}

pub fn in_force(audit: Audit) -> List<Assignment> {
  claim result == holding_pins(audit)

  // Pins that could all be kept are.
  claim if is_lawful(audit, audit.pins) { result == audit.pins }

  allowed = allowed_totals(audit)
  audit.pins.filter(pin => fault(audit, allowed, pin) is none)
}

pub data Suspended { pin: Assignment, fault: Fault }

pub fn suspended(audit: Audit) -> List<Suspended> {
  claim result.map(one => one.pin) == audit.pins.filter(pin => not pin_holds(audit, pin))

  allowed = allowed_totals(audit)
  audit.pins.filter_map(pin => Suspended { pin, fault: try fault(audit, allowed, pin) })
}
