// One question: did this account's extra load help to use up this resource, in this overload?
import /src/account { Account }
import /src/calm { Calm }
import /src/process { Process, Resource, load_of }
import /src/profile { Profile }
import /src/server { Server }
import /src/span { Span }
import ./habits { Habits }
import ./standing

// The share of the server that an account's extra load has to take up.
const least_share = 0.05

pub type Inquiry {
  pub readonly account: read Account,
  pub readonly habits: read Habits,
  pub readonly calm: read Calm,
  pub readonly server: Server,
  pub readonly resource: Resource,
  pub readonly overload: Span,
  pub readonly running: [Process],  // Its processes that ran during the overload, by launch.
  pub readonly load: F64,           // What they used of the resource during it.
}
  claim @habits.is_of(@account) and @overload.from <= @overload.to
  claim are_running(@running, @account, @overload)

spec fn are_running(running: [Process], account: Account, span: Span) -> Bool {
  running
    == account.processes.filter(process => process.start() < span.to and process.exit > span.from)
}

pub fn Inquiry.new(
  profile: Profile,
  server: Server,
  resource: Resource,
  overload: Span,
  running: [Process],
) -> Inquiry {
  require overload.from <= overload.to
  proved require if overload.from <= overload.to { are_running(running, profile.account, overload) }
  claim profile.is_of(result.account, result.calm) and result.overload == overload

  Inquiry {
    account: profile.account,
    habits: profile.habits,
    calm: profile.calm,
    server,
    resource,
    overload,
    running,
    load: load_of(running, resource, overload),
  }
}

// How much of the server a load took up, on average over the overload.
pub fn Inquiry.share(self, load: F64) -> F64 { @server.share(@resource, load, @overload.length()) }

// Whether an account could be named for this much load.
pub fn Inquiry.is_enough(self, load: F64) -> Bool { @share(load) >= least_share }

// The least load that it could be named for.
pub fn Inquiry.least_load(self) -> F64 { @server.usage(@resource, least_share, @overload.length()) }

// The account's load beyond what it would have had anyway.
pub fn Inquiry.added_load(self) -> F64 {
  @load - standing.load(@account, @calm, @server, @resource, @overload)
}
