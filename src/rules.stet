// The terms that claims in several modules are stated in. None of this is built, and none of it may
// be shared with the code that it judges.
import ./evidence { Evidence }
import ./login { Login }
import ./tokens { fingerprint }

// No spent token is forgotten, but for that of an attempt whose evidence says to try it again.
pub spec fn remembers(login: Login, found: Login) -> Bool {
  every mark in found.spent {
    login.spent.has(mark)
      or (found.renewal is :sent(attempt)
        and mark == fingerprint(attempt.token)
        and Evidence.verdict returned :retry)
  }
}

// Whether the pace counts from `latest`, going by the login that was found in the folder.
pub spec fn is_pace_from(latest: Moment?, found: Login) -> Bool {
  if found.renewal is :sent(attempt) {
    latest == attempt.started_at
      or (latest == found.renewed_at and Evidence.verdict returned :retry)
  } else {
    latest == found.renewed_at
  }
}

// The pace counts from the renewal that it did, or from one that has just begun.
pub spec fn keeps_pace(login: Login, found: Login) -> Bool {
  is_pace_from(login.latest_renewal(), found)
    or (last Login.spend(_, _, now, _) returned _ and login.latest_renewal() == now)
}
