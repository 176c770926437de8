// Writes the report for people to read.
import ./buildup { Stage }
import ./coverage { Coverage }
import ./demand { Demand }
import ./episode { Contributor, Episode, PiledJob }
import ./evidence/surges { Surge }
import ./log { ProcessLog }
import ./period { Period }
import ./process { Resource }
import ./selection { Selection }
import ./server { Server }
import ./show
import ./span { Span }

pub fn summary(log: ProcessLog, coverage: Coverage, server: Server, selection: Selection) -> Text {
  processes = log.accounts.sum(account => Int(account.processes.size))
  records =
    "{processes.with_noun("process", "processes")} of {log.accounts.size.with_noun("account")}"
  exits = "{show.date_and_clock(coverage.first_exit)} to {show.date_and_clock(coverage.last_exit)}"
  tail = "{show.date_and_clock(coverage.tail_start())} (the last {show.duration(coverage.tail)})"
  holes = coverage.holes.spans.map(hole => hole_line(hole, coverage.tail)).join("")
  brief_count = selection.brief_count
  episode_count = selection.excerpts.size + brief_count
  brief = if brief_count == 0 { "" } else { " ({brief_count} too brief to show)" }
  """
    Log:        {records}, exiting from {exits} UTC
    Server:     {capacities(server)}; overloaded at {server.threshold}%
    {period_line(selection.period, coverage)}Incomplete: after {tail}, as running processes aren't recorded yet
    {holes}Episodes:   {if episode_count == 0 { "none" } else { "{episode_count}" }}{brief}

    """
}

fn period_line(period: Period, coverage: Coverage) -> Text {
  claim if period != Period {} and period.is_in_doubt(coverage) {
    result.ends_with(" [INCOMPLETE]\n")
  }

  if period.from is none and period.to is none { return "" }

  from = period.from.map(moment => " from {show.date_and_clock(moment)}") else ""
  until = period.to.map(moment => " until {show.date_and_clock(moment)}") else ""
  mark = if period.is_incomplete(coverage) { " [INCOMPLETE]" } else { "" }
  "Period:    {from}{until}{mark}\n"
}

fn hole_line(hole: Span, tail: Int) -> Text {
  period = "{show.date_and_clock(hole.from - tail)} to {show.date_and_clock(hole.to)}"
  "Incomplete: {period}, as nothing exited for {show.duration(hole.length())}\n"
}

fn capacities(server: Server) -> Text {
  var parts: List<Text> = [server.cores.with_noun("core")]
  parts.push(match server.memory {
    some(memory) => "{show.memory(memory)} of memory"
    none => "memory not watched"
  })

  if server.processes is some(most) { parts.push(most.with_noun("process", "processes")) }
  parts.join(", ")
}

pub fn describe(log: ProcessLog, episode: Episode, number: Int) -> Text {
  claim result.starts_with(heading(episode, number))

  peaks = episode.overload.peaks.map(peak => "{percent(peak.share)} of {noun(peak.resource)}")

  var text = heading(episode, number)
  text.add("  Peak: {peaks.join(", ")}\n")
  if episode.is_incomplete {
    place = if episode.is_near_an_end { "an end of" } else { "a hole in" }
    text.add("  It's near {place} the log, so processes may be missing, even those of its cause.\n")
  }

  text.add(section("Timeline", timeline(episode)))
  text.add(section("Likely contributors", contributors(log, episode)))
  if not episode.piled_jobs.is_empty() {
    jobs = episode.piled_jobs.map(job => piled_job(log, episode, job))
    text.add(section("Scheduled jobs that piled up", jobs.join("")))
  }

  text.add(section("Accounts that suffered", victims(log, episode)))
  text
}

fn heading(episode: Episode, number: Int) -> Text {
  claim result.ends_with(if episode.is_incomplete { ") [INCOMPLETE]\n" } else { ")\n" })

  span = episode.overload.span
  period = "{show.date_and_clock(span.from)} to {show.date_and_clock(span.to)}"
  mark = if episode.is_incomplete { " [INCOMPLETE]" } else { "" }
  "\nEpisode {number}: {period} ({show.duration(span.length())}){mark}\n"
}

fn section(name: Str, body: Str) -> Text {
  "\n  {name}\n" + body.lines().map(line => "    {line}\n").join("")
}

fn timeline(episode: Episode) -> Text {
  peaks = episode.overload.peaks
  scarcest = episode.overload.scarcest()
  bar_column = peaks.find(scarcest) else panic("it's one of the peaks")
  legend = if episode.contributors.is_empty() { "" } else { " (# is the contributors')" }

  var titles: List<Text> = ["", "from"]
  for peak in peaks { titles.push(title(peak.resource)) }
  titles.extend(["running", "launches/min", "{title(scarcest.resource)}{legend}"])

  var rows = List.filled(1, titles)
  for at, stage in episode.stages {
    is_new_phase = at == 0 or episode.stages[at - 1].phase != stage.phase
    var row: List<Text> = [
      if is_new_phase { stage.phase.name } else { "" },
      show.clock(stage.span.from),
    ]
    row.append(stage.shares.map(percent))
    row.push(stage.running.to_fixed(1))
    row.push(stage.launches_per_minute.to_fixed(1))
    row.push(bar(stage, stage.shares[bar_column], full: max(scarcest.share, 1.0)))
    rows.push(row)
  }

  show.columns(rows, "ll{"r".repeat(peaks.size + 2)}l")
}

fn bar(stage: Stage, share: F64, full: F64) -> Text {
  width = 30
  used = (share / full * F64(width)).round().to_int_clamped(0, width)
  blamed = (stage.blamed_share / full * F64(width)).round().to_int_clamped(0, used)
  "#".repeat(blamed) + "=".repeat(used - blamed)
}

fn contributors(log: ProcessLog, episode: Episode) -> Text {
  if not episode.contributors.is_empty() {
    return episode.contributors.map(named => contributor(log, named)).join("")
  }

  if not episode.has_baseline {
    return "Unknown. The log has no calm period to compare with."
  }

  "None. No account launched enough beyond its usual to explain it."
}

fn contributor(log: ProcessLog, named: Contributor) -> Text {
  found = named.contribution
  launched = found.launched()
  usual = match found.evidence {
    :surges(surges) => demand(usual_in(surges))
    :backlog(backlog) => demand(backlog.usual)
    :outsized(big) => "no process over {show.memory(big.largest_usual)}"
  }

  name = show.name(log.accounts[named.account].name)
  first = show.date_and_clock(launched[0].start())
  last = show.date_and_clock(launched[launched.size - 1].start())
  period = if first == last { "at {first}" } else { "from {first} to {last}" }
  routine = if found.is_routine() { "  It does as much at this time on most days.\n" } else { "" }
  """
    {name}: its extra load took {named.percent}% of {noun(found.resource)}
      launched  {demand(Demand.of(launched))}, {period}
      usually   {usual}
    {routine}
    """
}

fn usual_in(surges: [Surge]) -> Demand {
  Demand {
    launches: surges.sum(surge => surge.usual.launches),
    cpu: surges.sum(surge => surge.usual.cpu),
    memory: surges.sum(surge => surge.usual.memory),
  }
}

fn demand(amounts: Demand) -> Text {
  launches = Int(amounts.launches).with_noun("process", "processes")
  "{launches}, {show.duration(amounts.cpu)} of CPU, {show.memory(amounts.memory)}"
}

fn piled_job(log: ProcessLog, episode: Episode, job: PiledJob) -> Text {
  pileup = job.pileup
  command = log.commands[pileup.command]
  name = show.name(log.accounts[job.account].name)
  what = if command.is_empty() { "a job" } else { show.name(command) }
  is_blamed = episode.contributors.any(named => named.account == job.account)
  role = if is_blamed { "" } else { " (not named as a cause)" }
  since = show.date_and_clock(pileup.first_start)
  """
    {name}: {what} every {show.duration(pileup.period)}, up to {pileup.most_at_once} at once{role}
      {pileup.runs} runs in a row overran from {since}, taking up to {show.duration(pileup.longest_run)}

    """
}

fn victims(log: ProcessLog, episode: Episode) -> Text {
  if episode.victims.is_empty() { return "None found." }

  var rows: List<List<Text>> = [["account", "processes", "median time", "usually", "slower"]]
  for victim in episode.victims {
    rows.push([
      log.accounts[victim.account].name,
      victim.delay.processes.with_commas(),
      show.duration(victim.delay.duration),
      show.duration(victim.delay.usual_duration),
      show.slowdown(victim.delay.slowdown()),
    ])
  }

  show.columns(rows, "lrrrr")
}

table title(resource: Resource) -> Str {
  :cpu       => "CPU"
  :memory    => "memory"
  :processes => "limit"
}

table noun(resource: Resource) -> Str {
  :cpu       => "CPU"
  :memory    => "memory"
  :processes => "the process limit"
}

fn percent(share: F64) -> Text { "{(share * 100.0).to_fixed(0)}%" }
