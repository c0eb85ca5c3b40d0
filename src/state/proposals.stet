// Opening, accepting and discarding proposals.
part of state

pub fn State.proposal(self, name: Name) -> Proposal {
  @proposals.get(name) else fail Refusal(:missing, "there is no proposal named {name}")
}

pub spec fn State.differs_only_in_proposals(self, before: State) -> Bool {
  identical(self, State { ..before, proposals: @proposals })
}

// Opens the proposal if it's new.
pub fn State.propose(edit self, name: Name, change: Change) {
  claim @differs_only_in_proposals(old self)

  @check_estimate(change.estimate)
  if not @proposals.has(name) and @proposals.size() >= max_proposals {
    fail Refusal(:limit, "the books hold {max_proposals} proposals at most")
  }

  var proposal = @proposals.get(name) else Proposal {}
  if proposal.changes.size >= max_changes_per_proposal {
    fail Refusal(:limit, "a proposal has {max_changes_per_proposal} changes at most")
  }

  proposal.changes.push(change)
  @proposals.put(name, proposal)
}

pub fn State.accept(edit self, name: Name) {
  claim if succeeds and (old self).is_sound() { @is_sound() }
  claim identical(self, State { ..old self, services: @services, proposals: @proposals })

  // It makes just the changes that `Proposal.applied_to` showed.
  claim if succeeds {
    (old @proposals).row(name) is some(proposal) and @has_taken(proposal.changes, old self)
  }

  for change in @proposal(name).changes { @apply_estimate(change.service, change.estimate) }
  @proposals.remove(name)
}

pub fn State.discard(edit self, name: Name) {
  claim @differs_only_in_proposals(old self)

  _ = @proposal(name)
  @proposals.remove(name)
}
