// Puts together all that's known about each overload.
import ./account { Account }
import ./blame { Contribution }
import ./buildup { Stage }
import ./calm { Calm, window_at }
import ./coverage { Coverage }
import ./demand { Amount }
import ./overloads { Overload }
import ./pileups { Pileup }
import ./process { Process }
import ./profile { Profile }
import ./server { Server }
import ./span { Span, are_in_order }
import ./suffering/delays { Delay }
import ./timeline { Timeline }

// An account is given by its position in the log.
pub data Contributor {
  account: Size,
  contribution: Contribution,
  percent: Amount,  // Its share, as the report prints it and as it's charged.
}

pub data Victim { account: Size, delay: Delay }

pub data PiledJob { account: Size, pileup: Pileup }

pub data Episode {
  overload: Overload,
  is_incomplete: Bool,
  is_near_an_end: Bool,             // If it isn't, only a hole can make it incomplete.
  has_baseline: Bool,               // Whether there's any calm to compare its start with.
  contributors: List<Contributor>,  // The largest comes first.
  victims: List<Victim>,            // The most slowed comes first.
  piled_jobs: List<PiledJob>,       // The deepest pileup comes first.
  stages: List<Stage>,
}

// What every episode is judged against.
data Background {
  accounts: [Account],
  timeline: read Timeline,
  coverage: read Coverage,
  server: Server,
  calm: read Calm,
}

pub fn find_all(
  accounts: [Account],
  timeline: Timeline,
  coverage: Coverage,
  server: Server,
) -> List<Episode> {
  // Every overloaded slot is in an episode.
  claim every slot in 0..timeline.grid.size {
    if server.is_overloaded(timeline, slot) {
      any episode in result {
        episode.overload.span.from <= timeline.grid.edge(slot)
          and timeline.grid.edge(slot + 1) <= episode.overload.span.to
      }
    }
  }

  // They're in order and don't overlap, even with their buildups.
  claim are_in_order(result.map(episode => episode.overload.with_buildup()))

  // An episode is marked just when it's near an end of the log, or a hole.
  claim every episode in result {
    span = episode.overload.span
    episode.is_near_an_end
        == (span.from < coverage.first_exit or span.to > coverage.last_exit - coverage.tail)
      and episode.is_incomplete
        == (episode.is_near_an_end or coverage.is_near_a_hole(span.from, span.to))
  }

  // An account is named only for extra launches, outsized processes or a backlog, by the standard
  // of the log's calm windows.
  claim any calm: Calm {
    calm.is_of(accounts, coverage, result.map(episode => episode.overload.with_buildup()))
      and every episode in result {
        every named in episode.contributors {
          named.has_evidence(accounts, calm, episode.overload.span)
        }
      }
  }

  // No account is held to answer for another's process.
  claim every episode in result {
    every named in episode.contributors { named.cites_only_its_own(accounts) }
  }

  // No account is both blamed for an episode and listed as having suffered from it.
  claim every episode in result {
    every victim in episode.victims {
      every named in episode.contributors { named.account != victim.account }
    }
  }

  found = overloads.find(timeline, server)
  calm = Calm.new(accounts, coverage, found.map(overload => overload.with_buildup()))
  background = Background { accounts, timeline, coverage, server, calm }
  profiles = accounts.map(account => Profile.learn(account, calm))
  episodes = found.map(overload => explain(background, profiles, overload))

  // The calm that the claim asks for is this one.
  prove episodes.map(episode => episode.overload.with_buildup())
    == found.map(overload => overload.with_buildup())
  prove calm.is_of(accounts, coverage, episodes.map(episode => episode.overload.with_buildup()))
  episodes
}

fn explain(background: Background, profiles: [Profile], overload: Overload) -> Episode {
  proved require profiles.size == background.accounts.size
  proved require every at, profile in profiles {
    profile.is_of(background.accounts[at], background.calm)
  }

  claim result.overload.span == overload.span
    and result.overload.buildup_start == overload.buildup_start
  claim result.is_incomplete == background.coverage.is_incomplete(overload.span)
  claim result.is_near_an_end == background.coverage.reaches_an_end(overload.span)

  claim every named in result.contributors {
    named.has_evidence(background.accounts, background.calm, overload.span)
  }

  claim every named in result.contributors { named.cites_only_its_own(background.accounts) }

  claim every victim in result.victims {
    every named in result.contributors { named.account != victim.account }
  }

  Background { accounts, timeline, coverage, server, calm } = background
  contributors = find_contributors(profiles, server, overload)
  blamed = contributors.map(named => named.account)
  Episode {
    overload,
    is_incomplete: coverage.is_incomplete(overload.span),
    is_near_an_end: coverage.reaches_an_end(overload.span),
    has_baseline: calm.has_baseline(window_at(overload.span.from)),
    victims: find_victims(profiles, contributors, overload.span),
    contributors,
    piled_jobs: find_piled_jobs(accounts, overload.with_buildup()),
    stages: buildup.stages(accounts, timeline, server, overload, blamed),
  }
}

spec fn Contributor.has_evidence(self, accounts: [Account], calm: Calm, span: Span) -> Bool {
  @account < accounts.size and @contribution.has_evidence(accounts[@account], calm, span)
}

pub spec fn Contributor.cites_only_its_own(self, accounts: [Account]) -> Bool {
  @account < accounts.size and every process: Process {
    if @contribution.cites(process) { accounts[@account].processes.has(process) }
  }
}

fn find_contributors(profiles: [Profile], server: Server, overload: Overload) -> List<Contributor> {
  claim every named in result {
    profiles.get(named.account) is some(profile)
      and named.contribution.has_evidence(profile.account, profile.calm, overload.span)
  }

  var contributors = List<Contributor>()
  for at, profile in profiles {
    contribution = blame.judge(profile, server, overload) else continue
    contributors.push(Contributor { account: at, contribution, percent: contribution.percent() })
  }

  // A job that overloads the server every day never runs in calm times, so it always looks extra.
  // On a day when something new outweighs it, it has only done what it always does.
  unusual_share = contributors.sum(named => {
    if named.contribution.is_routine() { 0.0 } else { named.contribution.share }
  })

  contributors.retain(named => {
    not named.contribution.is_routine() or named.contribution.share > unusual_share
  })

  contributors.sort_by(named => -named.contribution.share)
  contributors
}

fn find_victims(profiles: [Profile], contributors: [Contributor], span: Span) -> List<Victim> {
  claim every victim in result {
    every named in contributors { named.account != victim.account }
  }

  var victims = List<Victim>()
  for at, profile in profiles {
    if contributors.any(named => named.account == at) { continue }
    delay = profile.usual_times.delay(profile.account, profile.calm, span) else continue
    victims.push(Victim { account: at, delay })
  }

  victims.sort_by(victim => -victim.delay.slowdown())
  victims
}

fn find_piled_jobs(accounts: [Account], span: Span) -> List<PiledJob> {
  var jobs = List<PiledJob>()
  for at, account in accounts {
    for pileup in pileups.find(account.running_in(span)) {
      jobs.push(PiledJob { account: at, pileup })
    }
  }

  jobs.sort_by(job => -job.pileup.most_at_once)
  jobs
}
