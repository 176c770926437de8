// One account's part in each episode. A customer may see it, so it holds nothing of another's.
import ./demand { Demand }
import ./ledger
import ./process { Process, Resource }
import ./selection { Excerpt }
import ./span { Span }

const most_commands = 3

pub type Role = routine | named | suffered

pub data CommandShare { name: Text, percent: i128 }

pub data Entry {
  number: Int,
  counted: Span,
  is_incomplete: Bool,
  is_piled: Bool,
  role: Role? = none,
  charged: Int = 0,
  slowdown: F64? = none,
  commands: List<CommandShare> = [],
}

// Returns none if the account wasn't named in the episode, didn't suffer and didn't pile up.
pub fn Entry.of(excerpt: Excerpt, account: Size, is_exempt: Bool, command_names: [Text]) -> Entry? {
  claim if is_exempt and result is some(entry) { entry.charged == 0 }

  // Its commands and its charge are those of this account as a contributor. Otherwise it has none.
  claim if result is some(entry) and (entry.charged != 0 or entry.commands.size > 0) {
    any named in excerpt.episode.contributors {
      named.account == account
        and entry.charged == if is_exempt { 0 } else { ledger.charge_for(excerpt, named) }
        and every command in entry.commands {
          any process: Process {
            named.contribution.cites(process) and command_names.get(process.command) == command.name
          }
        }
    }
  }

  episode = excerpt.episode
  var entry = Entry {
    number: excerpt.number,
    counted: excerpt.counted,
    is_incomplete: episode.is_incomplete,
    is_piled: episode.piled_jobs.any(job => job.account == account),
  }

  if episode.contributors.find_where(named => named.account == account) is some(at) {
    contribution = episode.contributors[at].contribution
    entry.role = if contribution.is_routine() { :routine } else { :named }
    if not is_exempt { entry.charged = ledger.charges(excerpt)[at] }
    entry.commands = largest_commands(contribution.launched(), contribution.resource, command_names)
  } else if episode.victims.first_where(victim => victim.account == account) is some(victim) {
    entry.role = :suffered
    entry.slowdown = victim.delay.slowdown()
  } else if not entry.is_piled {
    return none
  }

  entry
}

// The commands that asked for most of the resource. A blank one counts only in the total.
fn largest_commands(launched: [Process], resource: Resource, names: [Text]) -> List<CommandShare> {
  claim every share in result {
    any process in launched { names.get(process.command) == share.name }
  }

  total = Demand.of(launched).on(resource)
  var by_command = Map<Size, i128>()
  for process in launched {
    invariant every command, _ in by_command {
      any other in launched { other.command == command }
    }

    if names[process.command].is_empty() { continue }
    by_command.get_or_insert(process.command, 0) += process.size().on(resource)
  }

  var amounts = by_command.map((command, amount) => (command, amount))
  amounts.sort_by(((command, amount)) => (-amount, names[command][..]))

  amounts.first_items(most_commands).map(((command, amount)) => CommandShare {
    name: names[command],
    percent: amount.mul_div(100, total, :half_up) else panic("a contributor asked for some of it"),
  })
}
