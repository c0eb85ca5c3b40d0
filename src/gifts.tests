import ./samples { sample_charge, sample_gift }

fn pays(gift: Gift, service: Str, month: Str) -> Bool {
  charge = sample_charge(service, month, 1)
  gift.may_pay(charge.service, charge.month, charge.days)
}

test "a gift pays for a whole month only if that's within its dates" {
  for (starts, expires, is_good) in [
    ("2028-02-01", "2028-02-29", true),
    ("2027-12-31", "2029-01-01", true),
    ("2028-02-02", "2028-12-31", false),
    ("2028-01-01", "2028-02-28", false),
    ("2027-02-01", "2027-03-31", false),
    ("2029-01-01", "2029-03-31", false),
  ] {
    expect pays(sample_gift(1, starts, expires, "*/*"), "web/site", "2028-02") == is_good
  }
}

test "a gift pays for a run of days only if they're all within its dates" {
  gift = sample_gift(1, "2027-01-15", "2027-03-14", "*/*")
  for (month, first, last, is_good) in [
    ("2027-01", 15, 31, true),
    ("2027-01", 14, 31, false),
    ("2027-02", 1, 28, true),
    ("2027-02", 1, 29, false),
    ("2027-03", 14, 14, true),
    ("2027-03", 14, 15, false),
    ("2028-01", 15, 31, false),
  ] {
    charge = sample_charge("web/site", month, 1)
    expect gift.may_pay(charge.service, charge.month, Days { first, last }) == is_good
  }
}

test "a gift pays for a service that matches both parts of one pattern" {
  gift = sample_gift(1, "2027-01-01", "2027-12-31", "clinic/* */backup web/site shop/db")
  expect pays(gift, each("clinic/db", "web/backup", "web/site", "shop/db"), "2027-01")
  expect not pays(gift, each("web/db", "clinics/db", "backup/clinic"), "2027-01")
}
