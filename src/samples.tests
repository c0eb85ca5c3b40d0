// Helpers that build values from the words that the console uses.
import time { Date, YearMonth }
import ./gifts { Charge, Gift }
import ./money { Cents }
import ./names { Pattern, ServiceId }

pub fn sample_gift(amount: Cents, starts: Str, expires: Str, purpose: Str) -> Gift {
  Gift {
    amount,
    starts: Date.parse(starts) else panic("not a date"),
    expires: Date.parse(expires) else panic("not a date"),
    purpose: purpose.words().map(word => Pattern.parse(word) else panic("not a pattern")),
  }
}

pub fn sample_charge(service: Str, month: Str, amount: Cents) -> Charge {
  Charge {
    service: ServiceId.parse(service) else panic("not a service"),
    month: YearMonth.parse(month) else panic("not a month"),
    amount,
  }
}
