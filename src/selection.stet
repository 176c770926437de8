// Picks the episodes that were asked about. They're found and judged from the whole log first,
// since cutting the log down would change what's usual, and so who is named.
import ./episode { Episode }
import ./period { Period }
import ./span { Span }

pub data Excerpt {
  number: Int,  // The episode's place among all of the log's, from 1.
  episode: Episode,
  counted: Span,  // The part of its overload that's within the period.
} where counted.from < counted.to

pub data Selection {
  period: Period,
  excerpts: List<Excerpt>,
  brief_count: Size,  // How many more episodes overlap the period, but are too brief to show.
}

pub fn select(episodes: [Episode], period: Period, shortest: Int) -> Selection {
  claim result.period == period

  // Each is the whole log's episode of that number, unchanged, so the same accounts are named.
  claim every excerpt in result.excerpts {
    1 <= excerpt.number <= episodes.size
      and identical(excerpt.episode, episodes[excerpt.number - 1])
      and period.clip(excerpt.episode.overload.span) == excerpt.counted
      and excerpt.episode.overload.span.to - excerpt.episode.overload.span.from >= shortest
  }

  // None is counted twice, and none that was asked about is left out.
  claim every later, excerpt in result.excerpts {
    every earlier in 0..later { result.excerpts[earlier].number < excerpt.number }
  }

  claim every at, episode in episodes {
    span = episode.overload.span
    if period.clip(span) is not none and span.to - span.from >= shortest {
      any excerpt in result.excerpts { excerpt.number == at + 1 }
    }
  }

  var excerpts = List<Excerpt>(), brief_count = 0
  for at, episode in episodes {
    counted = period.clip(episode.overload.span) else continue
    if episode.overload.span.length() < shortest {
      brief_count += 1
    } else {
      excerpts.push(Excerpt { number: at + 1, episode, counted })
    }
  }

  Selection { period, excerpts, brief_count }
}
