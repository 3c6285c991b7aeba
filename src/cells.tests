import ./coverage { Coverage }
import ./samples { audit_of, bought, day, installed }
import ./sheets { Sheet }

test "a count is a whole number in range" {
  expect read_count(each("1200", " 1,200 ")) == 1200 and read_count("1,000,000,000") == max_count
  expect read_count(
    each("", "-1", "1.5", "1,5", "ten", "1000000001", "99999999999999999999999")
  ) fails Refusal { .. }
}

test "a date has its year first, and has to exist" {
  expect read_date(each("2027-01-07", "2027. 1. 7.", "2027/1/7", "20270107")) == day("2027-01-07")
  expect read_date(
    each("", "27-01-07", "1/7/2027", "2027-02-29", "2027-1", "2027-1-x-7", "2027년7")
  ) fails Refusal { .. }
}

test "an installation's name can't be one that no purchase could list" {
  var row = installed(1)
  expect set_installation(edit row, :subsidiary, each("Hanbit Co., Ltd.", "*")) fails Refusal { .. }
}

test "typing what a cell shows changes nothing, and only a cell with a hint takes it" {
  purchase = bought(1200, "Std, Ent", "XP, ..10", "본사", expires: "2027-06-30")
  coverage = Coverage(audit_of([purchase], [installed(3)]))
  for position, cell in Sheet.purchases.tabulate(coverage).rows[0].cells {
    var row = copy purchase
    column = PurchaseColumn.all[position]
    is_taken = {
      set_purchase(edit row, column, cell)
      true
    } catch _ {
      false
    }

    expect row == purchase and is_taken == (purchase_hint(column) is not none)
  }

  for position, cell in Sheet.installations.tabulate(coverage).rows[0].cells {
    var row = installed(3)
    column = InstallationColumn.all[position]
    is_taken = {
      set_installation(edit row, column, cell)
      true
    } catch _ {
      false
    }

    expect row == installed(3) and is_taken == (installation_hint(column) is not none)
  }
}

test "whatever a cell takes can be saved and read back" (column: PurchaseColumn, typed: Text) {
  var row = bought(1)
  set_purchase(edit row, column, typed) catch _ { return }
  edited = audit_of([row], [])
  expect audit.Audit.from_saved(edited.to_saved()) == edited
}
