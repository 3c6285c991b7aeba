// Pinning licenses to an installation by hand.
part of app

pub data PinOption { purchase: PurchaseId, description: Text }

// The purchases that allow an installation, for the auditor to choose from.
pub data PinChoice { installation: InstallationId, options: List<PinOption>, selected: Size = 0 }

pub fn App.start_pin(edit self) {
  if not @has_rows() { return }
  match @sheet {
    :installations => @offer_purchases(copy @coverage.audit.installations[@cursor().row])
    :purchases => @warn("Pin from an installation's row, on sheet 1 or 3.")
    :allocation => @edit_pin(@coverage.links[@cursor().row])
  }
}

fn App.offer_purchases(edit self, row: Installation) {
  audit = @coverage.audit
  options = audit.purchases
    .filter(purchase => purchase.objection(row, audit.date) is none)
    .map(purchase => PinOption { purchase: purchase.id, description: explain.offer(purchase) })

  if options.is_empty() {
    return @warn("No purchase allows {row.id.label()} on the audit date.")
  }

  @mode = :choosing_pin(PinChoice { installation: row.id, options })
}

pub fn App.choose_pin(edit self) {
  :choosing_pin(choice) = @mode else return
  (installation, purchase) = (choice.installation, choice.options[choice.selected].purchase)
  link = @coverage.links.first_where(
    link => link.installation == installation and link.purchase == purchase
  )
  @edit_pin(link else Link { installation, purchase })
}

// If there's no pin yet, this suggests fixing what's assigned now.
fn App.edit_pin(edit self, link: Link) {
  @mode = :typing(Entry {
    target: :pin(link),
    title: "Pin from {link.purchase.label()} to {link.installation.label()}",
    hint: "How many of these licenses have to stay on this row, or 0 for no pin",
    draft: "{if link.pinned > 0 { link.pinned } else { link.licenses }}",
  })
}

// A pin that wouldn't hold is refused, since it would also suspend the others on its row. One can
// always be lowered, so that an overdrawn row can be mended a pin at a time.
fn set_pin(edit audit: Audit, link: Link, count: Count) {
  pin = Assignment { purchase: link.purchase, installation: link.installation, count }

  // allow(slow-guard): it runs once for each edit.
  audit.set_pin(pin)
  if count > link.pinned and pins.suspended(audit).first_where(one => one.pin == pin) is some(one) {
    refuse("That pin can't hold: {one.fault.message()}.")
  }
}

fn App.ask_to_remove_pin(edit self) {
  link = @coverage.links[@cursor().row]
  var audit = copy @coverage.audit

  // allow(slow-guard): it runs once for each edit.
  audit.set_pin(Assignment { purchase: link.purchase, installation: link.installation, count: 0 })
  if audit.pins.size == @coverage.audit.pins.size { return @warn("This row has no pin to remove.") }
  @mode = :confirming_deletion(Deletion {
    question: "Delete the pin from {link.purchase.label()} to {link.installation.label()}?",
    audit: Frozen.of(audit),
    notice: "Removed the pin.",
  })
}
