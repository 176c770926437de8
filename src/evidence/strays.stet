// Keeps a little other work from making a routine job look new.
import /src/demand { Demand }
import /src/process { Process, Resource, load_of }
import /src/span { Span }

// The load of one window's processes that didn't fit in what's routine, if those are just strays,
// each with under a hundredth of the heaviest one's load. It's none if the others don't fit either.
pub fn load_beyond(routine: i128, processes: [Process], resource: Resource, span: Span) -> F64? {
  if Demand.of(processes).on(resource) <= routine { return 0.0 }

  heaviest = processes.map(process => process.usage(resource, span)).max() else 0
  strays = processes.filter(process => 100 * process.usage(resource, span) < heaviest)
  if Demand.of(processes).beyond(Demand.of(strays)).on(resource) > routine { return none }

  load_of(strays, resource, span)
}

// Whether the new part of an account's extra load is the smaller one, and under the `least` that it
// could be named for.
pub fn is_slight(new_load: F64, extra_load: F64, least: F64) -> Bool {
  new_load < least and 2.0 * new_load <= extra_load
}
