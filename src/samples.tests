// Helpers that build values from the words that the console uses.
import time { Date, YearMonth }
import ./allocation { Charge }
import ./days { Days }
import ./gifts { Gift }
import ./money { Cents }
import ./names { Pattern, ServiceId }

pub fn sample_gift(amount: Cents, starts: Str, expires: Str, purpose: Str) -> Gift {
  Gift {
    amount,
    starts: Date.parse(starts) else panic("not a date"),
    expires: Date.parse(expires) else panic("not a date"),
    purpose: purpose.words().map(word => Pattern.parse(word) else panic("not a pattern")),
  }
}

// It's for the whole month.
pub fn sample_charge(service: Str, month_name: Str, amount: Cents) -> Charge {
  month = YearMonth.parse(month_name) else panic("not a month")
  Charge {
    service: ServiceId.parse(service) else panic("not a service"),
    month,
    days: Days.all_of(month),
    amount,
  }
}
