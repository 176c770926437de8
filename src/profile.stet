// All that calm times show of one account. It's learned once, and serves every episode.
import ./account { Account }
import ./calm { Calm }
import ./evidence/backlogs { Jobs }
import ./evidence/habits { CalmLaunches, Habits }
import ./evidence/outsized { Sizes }
import ./evidence/pace { Pace }
import ./suffering/delays { UsualTimes }

pub type Profile {
  pub readonly account: read Account,
  pub readonly calm: read Calm,

  // These decide whether it's named.
  pub readonly habits: Habits,
  pub readonly sizes: Sizes,
  pub readonly jobs: Jobs,
  pub readonly pace: Pace?,

  // This decides whether it suffered.
  pub readonly usual_times: UsualTimes,
}
  claim @habits.is_of(@account) and @sizes.is_of(@account, @calm) and @jobs.is_of(@account, @calm)

pub fn Profile.learn(account: Account, calm: Calm) -> Profile {
  claim result.is_of(account, calm)

  launches = CalmLaunches.of(account, calm)
  Profile {
    account,
    calm,
    habits: Habits.learn(account, calm, launches),
    sizes: Sizes.learn(account, calm),
    jobs: Jobs.learn(account, calm),
    pace: Pace.of(launches.untroubled),
    usual_times: UsualTimes(launches.untroubled),
  }
}

pub spec fn Profile.is_of(self, account: Account, calm: Calm) -> Bool {
  identical(@account, account) and identical(@calm, calm)
}
