// Picks the episodes that were asked about. They're found and judged from the whole log first,
// since cutting the log down would change what's usual, and so who is named.
import ./episode { Episode }
import ./period { Period }
import ./span { Span }

pub data Excerpt {
  number: Int,  // The episode's place among all of the log's, from 1.
  episode: Episode,
  counted: Span,  // The part of its overload that's within the period.
}

pub data Selection {
  period: Period,
  excerpts: List<Excerpt>,
  brief_count: Size,  // How many more episodes overlap the period, but are too brief to show.
}

pub fn select(episodes: [Episode], period: Period, shortest: Int) -> Selection {
  var excerpts = List<Excerpt>(), brief_count = 0
  for at, episode in episodes {
    counted = period.clip(episode.overload.span) else continue
    if episode.overload.span.length() < shortest {
      brief_count += 1
    } else {
      excerpts.push(Excerpt { number: at + 1, episode, counted })
    }
  }

  Selection { period, excerpts, brief_count }
}
