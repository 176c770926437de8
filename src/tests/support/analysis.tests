// Puts a made-up log through the analysis, for tests that look at its episodes directly.
import /src/coverage
import /src/episode { Episode }
import /src/log { Builder, ProcessLog }
import /src/report
import /src/server { Server }
import /src/span { minute }
import /src/timeline
import ./records { Record, log_of }
import ./simulation { Launch }

pub const machine = Server { cores: simulation.cores, memory: 4_000_000 }

// Each method but `text` gives a list for each episode.
pub data Findings { log: ProcessLog, episodes: List<Episode> }

pub fn analyze(records: [Record], server: Server = machine, has_commands: Bool = true) -> Findings {
  text = log_of(records, has_commands)
  var builder = Builder.new()
  builder.add_file(add => for line in text.lines() { add(line) })
  parsed = builder.finish()
  covered = coverage.measure(parsed.accounts, none) else panic("it has records")
  load = timeline.rebuild(parsed.accounts, minute)
  Findings { episodes: episode.find_all(parsed.accounts, load, covered, server), log: parsed }
}

pub fn analyze_launches(launches: [Launch], end: Int) -> Findings {
  analyze(simulation.run(launches, end))
}

// The contributors, the largest first.
pub fn Findings.blamed(self) -> List<List<Text>> {
  @episodes.map(episode => episode.contributors.map(named => @log.accounts[named.account].name))
}

// The same, with their percentages.
pub fn Findings.named(self) -> List<List<(Text, Int)>> {
  @episodes.map(episode => {
    episode.contributors.map(named => (@log.accounts[named.account].name, Int(named.percent)))
  })
}

// Whether each contributor is said to do as much on most days.
pub fn Findings.routine(self) -> List<List<Bool>> {
  @episodes.map(episode => episode.contributors.map(named => named.contribution.is_routine()))
}

// The accounts that suffered, by name.
pub fn Findings.suffered(self) -> List<List<Text>> {
  @episodes.map(episode => {
    episode.victims.map(victim => @log.accounts[victim.account].name).sorted()
  })
}

// The jobs that piled up, by their accounts and periods.
pub fn Findings.piled(self) -> List<List<(Text, Int)>> {
  @episodes.map(episode => {
    episode.piled_jobs.map(job => (@log.accounts[job.account].name, job.pileup.period))
  })
}

pub fn Findings.text(self) -> Text {
  @episodes.map(episode => report.describe(@log, episode, 1)).join("")
}
