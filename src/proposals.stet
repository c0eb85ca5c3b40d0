// Changes to services that are being weighed, and aren't in the books yet.
import ./forecast { Outlook }
import ./names { ServiceId }
import ./usage { Estimate, Schedule }

pub data Change { service: ServiceId, estimate: Estimate }

// Where two changes overlap, the later one wins.
pub data Proposal { changes: List<Change> = [] }

pub fn Proposal.applied_to(self, outlook: Outlook) -> Outlook {
  var services = outlook.services
  for change in @changes {
    services.get_or_insert(change.service, Schedule.new()).apply(change.estimate)
  }

  Outlook { ..outlook, services }
}
