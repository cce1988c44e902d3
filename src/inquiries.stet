// What a recipient asks for, and whether its grant allows that.
import error
import ./boxes { SearchBox }
import ./keys { GrantKey }
import ./paging { Wanted }
import ./state { Kind, State, Terms }

// A request for one page of what a grant shows or warns of.
pub data Inquiry { grant: GrantKey, kind: Kind, wanted: Wanted, box: SearchBox? }

pub spec fn Inquiry.is_allowed(self, state: State, now: Moment) -> Bool {
  state.grants.row(@grant) is some(grant)
    and not grant.is_revoked
    and now < grant.terms.expires_at
    and (@kind is :fetch or grant.terms.has_warnings)
}

pub fn Inquiry.live_terms(self, state: State, now: Moment) -> Terms {
  claim succeeds == @is_allowed(state, now)

  grant = error.found(state.grants.get(@grant))
  status = grant.status(now)
  if status is not :live {
    fail error.forbidden("The grant is {status}.", code: "grant_{status}")
  }

  if @kind is :warning and not grant.terms.has_warnings {
    fail error.forbidden("The grant has no warnings.", code: "no_warnings")
  }

  grant.terms
}
