// Puts together all that's known about each overload.
import ./coverage { Coverage }
import ./overloads { Overload }
import ./server { Server }
import ./timeline { Timeline }

pub data Episode { overload: Overload, is_incomplete: Bool }

pub fn find_all(timeline: Timeline, coverage: Coverage, server: Server) -> List<Episode> {
  overloads.find(timeline, server).map(overload => explain(overload, coverage))
}

fn explain(overload: Overload, coverage: Coverage) -> Episode {
  claim result.overload.span == overload.span
  claim if overload.span.to > coverage.last_exit - coverage.tail { result.is_incomplete }

  Episode { overload, is_incomplete: coverage.is_incomplete(overload.span) }
}
