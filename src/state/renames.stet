// Renaming a service, along with its figure and its place in open proposals.
part of state

// Gifts' patterns are the donors' words and closed months are frozen, so both keep the old name.
pub fn State.rename_service(edit self, from: ServiceId, to: ServiceId) {
  claim if succeeds and (old self).is_sound() { @is_sound() }
  claim if fails { identical(self, old self) }
  claim identical(@gifts, old @gifts) and identical(@closed, old @closed)

  // Two services are never merged.
  claim if succeeds {
    (old @services).row(from) is not none and (old self).is_unused(to)
  }

  claim if succeeds { @is_unused(from) }
  claim if succeeds {
    is_moved(old @services, @services, from, to)
      and is_moved(old @actuals, @actuals, from, to)
      and is_moved(old @invoices, @invoices, from, to)
      and are_renamed(old @proposals, @proposals, from, to)
  }

  // No usage is lost, and no other service's changes.
  claim if succeeds and (old self).is_sound() {
    every service: ServiceId {
      if service != from {
        @uses_as(service, old self, if service == to { from } else { service })
      }
    }
  }

  @check_service(from)
  @check_unused(to)
  @check_invoice_may_move(from, to)

  move_row(edit @services, from, to)
  move_row(edit @actuals, from, to)
  move_row(edit @invoices, from, to)
  prove if (old self).is_sound() {
    every name: Name { @total_drawn(name) == (old self).total_drawn(name) }
  }

  rename_in_proposals(edit @proposals, from, to)
}

fn State.check_unused(self, service: ServiceId) {
  claim succeeds == @is_unused(service)

  if @services.has(service) {
    fail Refusal(:conflict, "there is already a service {service.text()}")
  }

  for row in @proposals.all() {
    if row.value().mentions(service) {
      fail Refusal(:conflict, "the proposal {row.key()} names {service.text()}")
    }
  }
}

// An invoice is closed as entered, so a draw can't be dropped when its gift stops covering it.
fn State.check_invoice_may_move(self, from: ServiceId, to: ServiceId) {
  claim if succeeds and @invoices.row(from) is some(entered) {
    every draw in entered.draws {
      @gifts.row(draw.gift) is some(gift) and gift.is_meant_for(to)
    }
  }

  invoice = @invoices.get(from) else return
  for draw in invoice.draws {
    if not @gift(draw.gift).covers(to) {
      fail Refusal(
        :conflict,
        "{draw.gift} has to cover {to.text()}, since the invoice for {from.text()} draws on it",
      )
    }
  }
}

// The old row goes first, so that a full table has room.
fn move_row<V: Copy + Owned>(
  edit table: store.Table<ServiceId, V>,
  from: ServiceId,
  to: ServiceId,
) {
  row = table.get(from) else return
  table.remove(from)
  table.insert(to, row)
}

fn rename_in_proposals(edit open: store.Table<Name, Proposal>, from: ServiceId, to: ServiceId) {
  claim are_renamed(old open, open, from, to)

  rows = open.all().to_list()
  for done, (name, proposal) in rows {
    invariant every at, (each, was) in rows {
      open.row(each) is some(now)
        and if at < done { now.is_renaming_of(was, from, to) } else { identical(now, was) }
    }

    if proposal.mentions(from) { open.put(name, proposal.with_renamed(from, to)) }
  }
}
