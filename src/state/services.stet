// Setting a service's estimates, and removing it.
part of state

pub fn State.set_usage(edit self, service: ServiceId, estimate: Estimate) {
  claim if succeeds { @has_taken([Change { service, estimate }], old self) }

  @check_estimate(estimate)
  @apply_estimate(service, estimate)
}

fn State.apply_estimate(edit self, service: ServiceId, estimate: Estimate) {
  claim if succeeds {
    every each: ServiceId {
      every month: YearMonth {
        @expected(each, month)
          == if each == service and estimate.covers(month) {
            estimate.amount
          } else {
            (old self).expected(each, month)
          }
      }
    }
  }

  if not @services.has(service) and @services.size() >= max_services {
    fail Refusal(:limit, "the books hold {max_services} services at most")
  }

  var schedule = @services.get(service) else Schedule.new()
  schedule.apply(estimate)
  @services.put(service, schedule)
}

fn State.check_estimate(self, estimate: Estimate) {
  @check_open(estimate.from)
  @check_in_reach(estimate.through else estimate.from)
}

pub fn State.remove_service(edit self, service: ServiceId) {
  @check_service(service)
  if @figure_of(service) is some(amount) and amount > 0 {
    fail Refusal(:conflict, "it has actual usage in {@open_month()}; close that month first")
  }

  @actuals.remove(service)
  @invoices.remove(service)
  @services.remove(service)
}

fn State.check_service(self, service: ServiceId) {
  if not @services.has(service) {
    fail Refusal(:missing, "there is no service {service.text()}")
  }
}
