// Adds up the counted episodes by account, and charges their time to their contributors.
import ./account { Account }
import ./episode { Contributor }
import ./selection { Excerpt }
import ./span { second }

pub data Totals {
  account: Size,
  charged: Int = 0,

  // These count episodes.
  named: Size = 0,
  routine: Size = 0,
  piled: Size = 0,
  suffered: Size = 0,

  slowed_for: Int = 0,
  cpu: i128 = 0,
}

// What an exempt account would have been charged.
pub data Waiver { account: Size, amount: Int }

pub data Ledger {
  overloaded: Int = 0,
  uncharged: Int = 0,
  is_incomplete: Bool = false,
  totals: List<Totals>,        // One for each of the log's accounts, in its order.
  waivers: List<Waiver> = [],  // One for each exempt account, in the same order.
}

// The counted time, times the contributor's percentage, over 100 or the sum of the percentages if
// that's more, in whole seconds.
pub spec fn charge_for(excerpt: Excerpt, named: Contributor) -> Int {
  whole = max(100, excerpt.episode.contributors.sum(each_one => each_one.percent))
  (excerpt.counted.to - excerpt.counted.from) * named.percent / whole / 1_000_000 * 1_000_000
}

pub spec fn owed(excerpt: Excerpt, account: Int) -> Int {
  excerpt.episode.contributors.sum(named => if named.account == account {
    charge_for(excerpt, named)
  } else {
    0
  })
}

pub fn Ledger.of(accounts: [Account], excerpts: [Excerpt]) -> Ledger {
  claim result.totals.size == accounts.size and result.waivers.is_empty()
  claim result.overloaded == excerpts.sum(excerpt => excerpt.counted.to - excerpt.counted.from)
  claim result.is_incomplete == excerpts.any(excerpt => excerpt.episode.is_incomplete)

  // The charges and the time that's charged to nobody add up exactly to the overloaded time.
  claim result.totals.sum(row => row.charged) + result.uncharged == result.overloaded
  claim result.uncharged >= 0 and every row in result.totals { row.charged >= 0 }

  // Each account is charged for just the episodes in which it's named.
  claim every at, row in result.totals {
    row.account == at and row.charged == excerpts.sum(excerpt => owed(excerpt, at))
  }

  var ledger = Ledger { totals: List.filled_by(accounts.size, account => Totals { account }) }
  for excerpt in excerpts {
    ledger.add_charges(excerpt)
    add_effects(edit ledger.totals, accounts, excerpt)
    if excerpt.episode.is_incomplete { ledger.is_incomplete = true }
  }

  ledger
}

fn Ledger.add_charges(edit self, excerpt: Excerpt) {
  claim @totals.size == (old @totals).size and @is_incomplete == old @is_incomplete
  claim @overloaded == old @overloaded + excerpt.counted.to - excerpt.counted.from
  claim @uncharged >= old @uncharged and @waivers == old @waivers
  claim @totals.sum(row => row.charged) + @uncharged - @overloaded
    == (old @totals).sum(row => row.charged) + old @uncharged - old @overloaded
  claim every at, row in old @totals {
    @totals[at].account == row.account and @totals[at].charged == row.charged + owed(excerpt, at)
  }

  amounts = charges(excerpt)
  @overloaded += excerpt.counted.length()
  @uncharged += excerpt.counted.length() - amounts.sum()
  for at, named in excerpt.episode.contributors { @totals[named.account].charged += amounts[at] }
}

// What each of the episode's contributors is charged. The rebuilt load is an estimate, so their
// percentages may add up to over 100.
pub fn charges(excerpt: Excerpt) -> List<Int> {
  claim result == excerpt.episode.contributors.map(named => charge_for(excerpt, named))

  // Nobody is paid, and no more time is charged than was counted.
  claim every amount in result { amount >= 0 }
  claim result.sum() <= excerpt.counted.to - excerpt.counted.from

  contributors = excerpt.episode.contributors
  whole = max(contributors.sum(named => named.percent), 100)
  length = excerpt.counted.length()
  var amounts = List<Int>()
  for at, named in contributors {
    invariant amounts.sum() * whole <= length * contributors[..at].sum(other => other.percent)

    amounts.push(Int(length * named.percent / whole) / second * second)
  }

  amounts
}

fn add_effects(edit totals: [Totals], accounts: [Account], excerpt: Excerpt) {
  claim totals.map(row => row.charged) == (old totals).map(row => row.charged)
  claim every at, row in old totals {
    totals[at].account == row.account and totals[at].charged == row.charged
  }

  episode = excerpt.episode
  for named in episode.contributors {
    totals[named.account].named += 1
    if named.contribution.is_routine() { totals[named.account].routine += 1 }
  }

  for account in Set.of(episode.piled_jobs.map(job => job.account)) { totals[account].piled += 1 }
  for victim in episode.victims {
    totals[victim.account].suffered += 1
    totals[victim.account].slowed_for += excerpt.counted.length()
  }

  for at, account in accounts { totals[at].cpu += account.usage(:cpu, excerpt.counted) }
}

// Charges to nobody what the exempt accounts were charged. This comes after each episode has been
// divided up, so that their shares can't pass to the other contributors.
pub fn Ledger.waive(edit self, exempt: Set<Size>) {
  claim @totals.size == (old @totals).size
  claim @overloaded == old @overloaded and @is_incomplete == old @is_incomplete

  // An exempt account is charged nothing. Nothing else changes in its row, or in any other.
  claim every at, row in old @totals {
    @totals[at] == if exempt.has(row.account) { Totals { ..row, charged: 0 } } else { row }
  }

  // What it was charged is listed, and is now charged to nobody.
  spec exempt_rows = (old @totals).filter(row => exempt.has(row.account))
  claim @waivers
    == old @waivers + exempt_rows.map(row => Waiver { account: row.account, amount: row.charged })
  claim every row in old @totals {
    if exempt.has(row.account) {
      any waiver in @waivers { waiver.account == row.account }
    }
  }

  claim if (old @totals).all(row => row.charged >= 0) { @uncharged >= old @uncharged }
  claim @uncharged == old @uncharged + exempt_rows.sum(row => row.charged)
  claim @totals.sum(row => row.charged) + @uncharged
    == (old @totals).sum(row => row.charged) + old @uncharged

  for edit row in @totals {
    if not exempt.has(row.account) { continue }
    @waivers.push(Waiver { account: row.account, amount: row.charged })
    @uncharged += row.charged
    row.charged = 0
  }
}

// The totals that aren't all zero, the most charged first. Ties go by CPU time, and then by name.
pub fn Ledger.ranked(self) -> List<Totals> {
  // Leaving rows out loses no charge.
  claim result.sum(row => row.charged) == @totals.sum(row => row.charged)
  claim every row in result { @totals.has(row) }

  @totals
    .filter(row => row != Totals { account: row.account })
    .sorted_by(row => (-row.charged, -row.cpu, row.account))
}
