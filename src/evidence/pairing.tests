const whole_day = Span { from: -12 * hour, to: 12 * hour }

fn run(role: Role, minutes: Int, cpu: Int = 100) -> Run {
  Run { role, start: minutes * minute, cpu, memory: 1 }
}

// For each suspect in order, the minute at which its partner starts.
fn excuses(runs: [Run]) -> List<Int?> {
  pairing = Pairing(runs, whole_day)
  suspects = List.filled_by(runs.size, at => at).filter(at => pairing.runs[at].role is :suspect)
  suspects.map(at => pairing.partners[at].map(other => pairing.runs[other].start / minute))
}

test "a run may move by three hours, and no more" {
  expect excuses([run(:usual, 0), run(:suspect, each(-180, 0, 180))]) == [0]
  expect excuses([run(:usual, 0), run(:suspect, each(-181, 181))]) == [none]
}

test "a run finds its own size before a nearer one" {
  usual = [run(:usual, 0, 300), run(:usual, 20, 500)]
  expect excuses(usual + [run(:suspect, 20, 300), run(:suspect, 40, 500)]) == [0, 20]
}

test "a run that grew or shrank still finds its partner" {
  expect excuses([run(:usual, 0), run(:suspect, 60, each(0, 30, 150, 900, 90_000))]) == [0]
}

test "a bystander goes first, even if its size is a little off" {
  bystander = run(:bystander, each(-90, 0, 90), each(70, 100, 150))
  expect excuses([run(:usual, 0), bystander, run(:suspect, 30)]) == [none]
}

test "a run in a later overload goes first only if it's on time" {
  expect excuses([run(:usual, 0), run(:suspect, 30), run(:judged_later, 90)]) == [0]
  expect excuses([run(:usual, 90), run(:suspect, 30), run(:judged_later, 90)]) == [none]
}

type Minutes = Int where -180 <= it <= 180

test "equal runs that each move within three hours are all paired" (
  moves: List<(Minutes, Minutes, Bool)>,
) {
  runs = moves.flat_map(((start, distance, is_suspect)) => {
    [run(:usual, start), run(if is_suspect { :suspect } else { :bystander }, start + distance)]
  })

  expect Pairing(runs, whole_day).partners.all(partner => partner is not none)
}
