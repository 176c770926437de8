// One finished process, and how its usage is spread over the time that it ran.
import ./demand { Demand }
import ./span { Span, day, millisecond }

// These limits are far beyond any real record. They keep the arithmetic exact.
const century = 36_525 * day
pub type ExitTime = Int where 0 <= it <= 70 * century
pub type Lifetime = Int where 1 <= it <= century
pub type CpuTime = Int where 0 <= it <= century
pub type Kibibytes = Int where 0 <= it <= 1 << 40

pub type Resource = cpu | memory | processes

pub data Process {
  exit: ExitTime,
  duration: Lifetime,
  cpu: CpuTime,
  memory: Kibibytes,
  command: Size = 0,  // The position of its name in the log's list of commands.
}

pub fn Process.start(self) -> Int { @exit - @duration }

pub fn Process.span(self) -> Span { Span { from: @start(), to: @exit } }

pub fn Process.size(self) -> Demand {
  claim every resource: Resource { result.on(resource) == @request(resource) }

  Demand.one_launch(@cpu, @memory)
}

// Many processes are recorded with no CPU time at all, so each counts as at least a millisecond.
pub fn Process.work(self) -> Int { max(@cpu, millisecond) }

// All that the process used: its CPU time, its memory times its duration, or just its duration.
pub spec fn Process.total(self, resource: Resource) -> Int {
  match resource {
    :cpu => @cpu
    :memory => @memory * @duration
    :processes => @duration
  }
}

// What the process asked of the server when it was launched. Its duration plays no part in this.
pub spec fn Process.request(self, resource: Resource) -> Int {
  match resource {
    :cpu => @cpu
    :memory => @memory
    :processes => 1
  }
}

// How long the process ran between two moments.
pub spec fn Process.time_between(self, from: Int, to: Int) -> Int {
  max(min(@exit, to) - max(@exit - @duration, from), 0)
}

// The part of its total that belongs between two moments.
pub spec fn Process.part(self, resource: Resource, from: Int, to: Int) -> Int {
  match resource {
    :cpu => @cpu_by(to) - @cpu_by(from)
    :memory => @memory * @time_between(from, to)
    :processes => @time_between(from, to)
  }
}

spec fn Process.cpu_by(self, moment: Int) -> Int {
  @time_between(@exit - @duration, moment) * @cpu / @duration
}

// Rounding never puts a whole microsecond of CPU time in the wrong place.
pub proof fn cpu_is_spread_evenly(process: Process, span: Span) {
  require span.from <= span.to
  claim -process.duration
    < process.part(:cpu, span.from, span.to) * process.duration
      - process.cpu * process.time_between(span.from, span.to)
    < process.duration
}

// How much the process had used by this moment, if it ran at an even pace.
pub fn Process.used_by(self, resource: Resource, moment: Int) -> i128 {
  claim if moment <= @start() { result == 0 }
  claim if moment >= @exit { result == @total(resource) }

  elapsed = i128(moment.clamp(@start(), @exit) - @start())
  match resource {
    :cpu => elapsed * @cpu / @duration
    :memory => elapsed * @memory
    :processes => elapsed
  }
}

// How much the process used within a span. Only the running total is rounded, so what one span
// loses to rounding, the next one gains.
pub fn Process.usage(self, resource: Resource, span: Span) -> i128 {
  claim if span.from <= span.to { result == @part(resource, span.from, span.to) }
  claim if span.from <= span.to { result >= 0 }
  claim if span.from <= span.to and not span.overlaps(@span()) { result == 0 }

  @used_by(resource, span.to) - @used_by(resource, span.from)
}

// What the processes used within a span.
pub fn usage_of(processes: [Process], resource: Resource, span: Span) -> i128 {
  processes.sum(process => process.usage(resource, span))
}

// The same as a float, for working out shares.
pub fn load_of(processes: [Process], resource: Resource, span: Span) -> F64 {
  F64(usage_of(processes, resource, span))
}

// What the processes use in a microsecond when they're all running.
pub fn rate_of(processes: [Process], resource: Resource) -> F64 {
  processes.sum(process => F64(process.usage(resource, process.span())) / F64(process.duration))
}
