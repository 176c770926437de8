// One account's part in each episode. It's for the customer to see, so it holds nothing of
// another's.
import ./ledger
import ./selection { Excerpt }
import ./span { Span }

pub type Role = routine | named | suffered

pub data Entry {
  number: Int,
  counted: Span,
  is_incomplete: Bool,
  is_piled: Bool,
  role: Role? = none,
  charged: Int = 0,
  slowdown: F64? = none,
}

// Returns none if the account wasn't named in the episode, didn't suffer and didn't pile up.
pub fn Entry.of(excerpt: Excerpt, account: Size) -> Entry? {
  episode = excerpt.episode
  var entry = Entry {
    number: excerpt.number,
    counted: excerpt.counted,
    is_incomplete: episode.is_incomplete,
    is_piled: episode.piled_jobs.any(job => job.account == account),
  }

  if episode.contributors.find_where(named => named.account == account) is some(at) {
    contribution = episode.contributors[at].contribution
    entry.role = if contribution.is_routine() { :routine } else { :named }
    entry.charged = ledger.charges(excerpt)[at]
  } else if episode.victims.first_where(victim => victim.account == account) is some(victim) {
    entry.role = :suffered
    entry.slowdown = victim.slowdown()
  } else if not entry.is_piled {
    return none
  }

  entry
}
