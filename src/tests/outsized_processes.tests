// A busy site is named for a process that's far larger than its usual ones.
import server/scenarios
import /src/main { output_of, with_tool }
import /src/show
import /src/span { Span, hour, minute, second }
import ./support/analysis { analyze }
import ./support/memory { busy_site, holding }
import ./support/printed { verdicts_in }
import ./support/records { Record, log_of, mib, starts_every }

// In each test, memory is short from 01:30 to 01:50.
const shortage = Span { from: 90 * minute, to: 110 * minute }

fn throughout(account: Str, memory: Int) -> Record {
  holding(account, shortage.from, shortage.length(), memory)
}

// Three hours of a site with a request of 256 MiB every eight seconds, and one import.
fn site_with_import(memory: Int, command: Str = "php") -> List<Record> {
  requests = starts_every(8 * second, Span { from: 2 * second, to: 3 * hour })
    .map(start => Record("shop", start, second, second, 256 * mib, "php"))
  requests + [Record { ..throughout("shop", memory), cpu: 2 * minute, command }]
}

fn verdicts_on_import(memory: Int, others: [Record] = []) -> Text {
  input = log_of(site_with_import(memory) + others, has_commands: false)
  verdicts_in(output_of("report --cores 2 --memory 4G", input))
}

fn import_named(percent: Int, largest_usual: Str) -> Text {
  """
        shop: its extra load took {percent}% of memory
          launched  1 process, 2m of CPU, 3.7 GiB, at 2027-01-01 01:30:00
          usually   no process over {largest_usual}

      Accounts that suffered
        None found.

    """
}

test "a busy site is named for one huge process" with scenarios {
  with_tool(() => {
    expect verdicts_on_import(3_880_000) == import_named(85, "256 MiB")
  })
}

test "a huge process is measured against the largest in a calm window" with scenarios {
  in_calm = Record("shop", 34 * minute, 10 * second, 5 * second, 1_900_000)
  with_tool(() => {
    expect verdicts_on_import(3_880_000, [in_calm]) == import_named(38, "1.8 GiB")
    expect verdicts_on_import(3_900_000, [Record { ..in_calm, memory: 3_250_000 }])
      .starts_with("    None. No account launched enough beyond its usual to explain it.\n")
  })
}

test "a busy site that's named for one huge process is told just that command" with scenarios {
  (command, shown) = each(("import", "import 100%"), ("", "-"), ("\u{1b}[2J", "\u{fffd}[2J 100%"))
  input = log_of(site_with_import(3_880_000, command))
  with_tool(() => {
    expect output_of("accounts --cores 2 --memory 4G --account shop", input)
      .ends_with("named  no     0:17:00       -  {shown}\n")
  })
}

// Sizes are in tenths of a GB, so that they often tie, or are exactly a fifth apart.
type Tenths = Int where 3 <= it <= 20
type Minutes = Int where 1 <= it <= 20

// The database fills the memory, and the site's big processes start with it. Its largest other one
// may be before the first record, in the middle of the log, or in the tail.
test "what each process holds beyond the largest usual one and a fifth is extra" (
  usual: Tenths,
  big: List<(Tenths, Minutes)>,
) {
  running = big.first_items(3)
  largest_usual = holding("shop", each(0, 2000, 10_780) * second, second, usual * 100_000)
  big_ones = running.map(((size, minutes)) => {
    holding("shop", shortage.from, minutes * minute, size * 100_000)
  })

  // The whole server is 40 tenths for 20 minutes. This counts fifths of those.
  extra = running.sum(((size, minutes)) => max(5 * size - 6 * usual, 0) * minutes)
  found = analyze(busy_site(hours: 3) + [throughout("db", 4_000_000), largest_usual] + big_ones)
  expect found.blamed().map(names => names.sorted())
    == [if extra >= 200 { ["db", "shop"] } else { ["db"] }]
  if found.blamed()[0].find("shop") is some(at) {
    share = found.episodes[0].contributors[at].contribution.share
    expect (share - F64(extra) / 4000.0).abs() < 1e-9
    count = running.count(((size, _)) => 5 * size > 6 * usual)
    expect found.text().contains("launched  {count.with_noun("process", "processes")}, 0s of CPU")
    expect found.text().contains("usually   no process over {show.memory(usual * 100_000)}\n")
  }
}

test "a slowed site is named for an outsized process only if that's a fifth of its load" {
  // Sixteen requests hang, and hold 4,194,304 KiB. The allowance for one process is 314,573.
  hung = throughout("shop", 256 * mib).times(16)
  site = busy_site(hours: 3)
  slowed = site.filter(quick => not shortage.has(quick.start))
  big = each(1_400_000, 1_500_000)
  others = hung + [throughout("shop", big)]
  expect analyze(slowed + others).blamed() == [if big == 1_500_000 { ["shop"] } else { [] }]
  expect analyze(site + others).blamed() == [["shop"]]
}
