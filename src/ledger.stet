// Adds up the counted episodes by account, and charges their time to their contributors.
import ./account { Account }
import ./selection { Excerpt }
import ./span { second }

pub data Totals {
  account: Size,
  charged: Int = 0,

  // These count episodes.
  named: Size = 0,
  routine: Size = 0,
  piled: Size = 0,
  suffered: Size = 0,

  slowed_for: Int = 0,
  cpu: i128 = 0,
}

pub data Ledger {
  overloaded: Int = 0,
  uncharged: Int = 0,
  is_incomplete: Bool = false,
  totals: List<Totals>,  // One for each of the log's accounts, in its order.
}

pub fn Ledger.of(accounts: [Account], excerpts: [Excerpt]) -> Ledger {
  var ledger = Ledger { totals: List.filled_by(accounts.size, account => Totals { account }) }
  for excerpt in excerpts {
    ledger.add_charges(excerpt)
    add_effects(edit ledger.totals, accounts, excerpt)
    if excerpt.episode.is_incomplete { ledger.is_incomplete = true }
  }

  ledger
}

fn Ledger.add_charges(edit self, excerpt: Excerpt) {
  amounts = charges(excerpt)
  @overloaded += excerpt.counted.length()
  @uncharged += excerpt.counted.length() - amounts.sum()
  for at, named in excerpt.episode.contributors { @totals[named.account].charged += amounts[at] }
}

// What each of the episode's contributors is charged. The rebuilt load is an estimate, so their
// percentages may add up to over 100.
pub fn charges(excerpt: Excerpt) -> List<Int> {
  contributors = excerpt.episode.contributors
  whole = max(contributors.sum(named => named.percent), 100)
  seconds = excerpt.counted.length() / second
  contributors.map(named => Int(seconds * named.percent / whole) * second)
}

fn add_effects(edit totals: [Totals], accounts: [Account], excerpt: Excerpt) {
  episode = excerpt.episode
  for named in episode.contributors {
    totals[named.account].named += 1
    if named.contribution.is_routine() { totals[named.account].routine += 1 }
  }

  for account in Set.of(episode.piled_jobs.map(job => job.account)) { totals[account].piled += 1 }
  for victim in episode.victims {
    totals[victim.account].suffered += 1
    totals[victim.account].slowed_for += excerpt.counted.length()
  }

  for at, account in accounts { totals[at].cpu += account.usage(:cpu, excerpt.counted) }
}

// The totals that aren't all zero, the most charged first. Ties go by CPU time, and then by name.
pub fn Ledger.ranked(self) -> List<Totals> {
  @totals
    .filter(row => row != Totals { account: row.account })
    .sorted_by(row => (-row.charged, -row.cpu, row.account))
}
