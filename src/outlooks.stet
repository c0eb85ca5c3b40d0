// The books as a plan sees them, with or without a proposal.
import time { YearMonth }
import ./gifts { Gift }
import ./invoices { Invoice }
import ./money { Cents }
import ./months
import ./names { Name, ServiceId }
import ./usage { Estimate, Schedule }

const min_months = 12

// All that a plan depends on.
pub data Outlook {
  open_month: YearMonth,
  gifts: Map<Name, Gift>,
  services: Map<ServiceId, Schedule>,
  actuals: Map<ServiceId, Cents>,     // For the open month.
  invoices: Map<ServiceId, Invoice>,  // Likewise.
}

// ## Terms for claims

pub spec fn Outlook.estimate_of(self, service: ServiceId, month: YearMonth) -> Int {
  if @services.get(service) is some(schedule) { schedule.amount_in(month) } else { 0 }
}

pub spec fn Outlook.invoice_for(self, service: ServiceId, month: YearMonth) -> Invoice? {
  if month == @open_month { @invoices.get(service) } else { none }
}

pub spec fn Outlook.actual_for(self, service: ServiceId, month: YearMonth) -> Cents? {
  if month == @open_month { @actuals.get(service) } else { none }
}

pub spec fn Outlook.usage_of(self, service: ServiceId, month: YearMonth) -> Int {
  @invoice_for(service, month)?.usage
    else @actual_for(service, month)
    else @estimate_of(service, month)
}

// The month is open, and the service has no figure for it yet.
pub spec fn Outlook.goes_by_estimate(self, service: ServiceId, month: YearMonth) -> Bool {
  month >= @open_month
    and @invoice_for(service, month) is none
    and @actual_for(service, month) is none
}

pub spec fn Outlook.has_only_estimates(self) -> Bool {
  @actuals.is_empty() and @invoices.is_empty()
}

// The usage whose payers are ours to pick.
pub spec fn Outlook.uninvoiced(self, service: ServiceId, month: YearMonth) -> Int {
  if @invoice_for(service, month) is none { @usage_of(service, month) } else { 0 }
}

pub spec fn Outlook.drawn_from(self, gift: Name) -> Int {
  @invoices.entry_list().sum(entry => entry.value.paid_by(gift))
}

pub spec fn Outlook.drawn(self) -> Int {
  @invoices.entry_list().sum(entry => entry.value.draws.sum(draw => draw.amount))
}

// ## Using one

// From this month on, every gift has expired and no estimate changes, so each month is the same.
pub fn Outlook.horizon(self) -> YearMonth {
  claim result >= @open_month
  claim every _, gift in @gifts { gift.expires.year_month() < result }
  claim every _, schedule in @services {
    every step in schedule.steps { step.from <= result }
  }

  var last = months.after(@open_month, min_months - 1)
  for _, gift in @gifts { last = max(last, months.after(gift.expires.year_month())) }
  for _, schedule in @services {
    for step in schedule.steps { last = max(last, step.from) }
  }

  last
}

// The same usage and the same gifts, with every payer left for us to pick.
pub fn Outlook.with_our_payers(self) -> Outlook {
  claim result.open_month == @open_month and identical(result.gifts, @gifts)
  claim result.invoices.is_empty()
  claim every service: ServiceId {
    every month: YearMonth { result.usage_of(service, month) == @usage_of(service, month) }
  }

  var ours = Outlook { ..self, invoices: Map() }
  for service, invoice in @invoices {
    invariant every each: ServiceId {
      ours.actuals.get(each)
        == if _rest.has(each) {
          @actuals.get(each)
        } else {
          @invoices.get(each)?.usage else @actuals.get(each)
        }
    }

    ours.actuals[service] = invoice.usage
  }

  ours
}

pub fn Outlook.set_open_usage(edit self, service: ServiceId, amount: Cents) {
  claim identical(self, Outlook { ..old self, services: @services })
  claim every each: ServiceId {
    every month: YearMonth {
      @estimate_of(each, month)
        == if each == service and month == @open_month {
          amount
        } else {
          (old self).estimate_of(each, month)
        }
    }
  }

  estimate = Estimate { amount, from: @open_month, through: @open_month }
  @services.get_or_insert(service, Schedule.new()).apply(estimate)
}
