// What the solver is handed: the gifts that can still pay, and a charge for each service's month.
part of forecast

type NamedGift = MapEntry<Name, Gift>

// Each gift is listed once, as it is in the books, and none is left out that could still pay.
spec fn is_all_credit(outlook: Outlook, usable: [NamedGift]) -> Bool {
  usable.all_distinct(entry => entry.key)
    and (every entry in usable {
      outlook.gifts.get(entry.key) is some(gift) and identical(gift, entry.value)
    })
    and (every name, gift in outlook.gifts {
      every month: YearMonth {
        if outlook.open_month <= month <= gift.expires.year_month() {
          any entry in usable { entry.key == name }
        }
      }
    })
}

fn usable_gifts(outlook: Outlook) -> List<NamedGift> {
  claim is_all_credit(outlook, result)

  var usable =
    outlook.gifts.entry_list().filter(entry => entry.value.lasts_into(outlook.open_month))
  usable.sort_by(entry => (entry.value.expires, entry.key[..]))
  usable
}

// There's one charge for each service that uses anything in each of these months, in order of
// month.
spec fn is_all_usage(outlook: Outlook, span: [YearMonth], charges: [MonthlyCharge]) -> Bool {
  (every charge in charges {
    span.has(charge.month)
      and charge.amount > 0
      and charge.amount == outlook.estimate_of(charge.service, charge.month)
  })
    and (every month in span {
      every service: ServiceId {
        if outlook.estimate_of(service, month) > 0 {
          any charge in charges { charge.service == service and charge.month == month }
        }
      }
    })
    and (every j in 0..charges.size {
      every i in 0..j {
        charges[i].month < charges[j].month
          or charges[i].month == charges[j].month and charges[i].service != charges[j].service
      }
    })
}

fn charges_during(outlook: Outlook, span: [YearMonth]) -> List<MonthlyCharge> {
  proved require months.is_in_order(span)
  claim is_all_usage(outlook, span, result)

  var charges = List<MonthlyCharge>()
  for month in span { charges.append(charges_in(outlook, month)) }

  charges
}

fn charges_in(outlook: Outlook, month: YearMonth) -> List<MonthlyCharge> {
  claim is_all_usage(outlook, [month], result)

  outlook.services
    .map((service, schedule) => MonthlyCharge { service, month, amount: schedule.amount_in(month) })
    .filter(charge => charge.amount > 0)
    .sorted_by(charge => charge.service)
}
