// Batches whose names are links to each other's files.
import file_details
import io
import system
import server/scenarios { main_host, read_file }
import ./helpers { outcome, start_batch, summary_has, with_grades_server }

with scenarios

// Where a link may lead. The first three are the names of a batch's reports.
const place_names: List<Text> = [
  "results/a", "results/b", "results/c", "results/d", "away/a", "away/b",
]

type Place = Int where 0 <= it <= 5
type Entry = missing | file | link(to: Place, is_roundabout: Bool)

// Returns none if the links go around in a circle.
fn end_of_links(entries: [Entry], from: Int) -> Int? {
  var place = from
  for _ in entries {
    :link(next, _) = entries[place] else return place
    place = next
  }

  none
}

test "however names are linked, a batch's report is ok just when it has a file to itself" (
  entries: [Entry; 6],
) {
  with_grades_server(_ => {
    main_host().run_function(() => {
      for folder in ["results", "away"] { io.make_folders("./{folder}") }
      for place, entry in entries {
        path = system.any_path(place_names[place])
        match entry {
          :missing => {}
          :file => io.save(path, "old")
          :link(to, is_roundabout) => {
            target = "{if is_roundabout { "../away/.." } else { ".." }}/{place_names[to]}"
            file_details.make_symlink(system.any_path(target), path)
          }
        }
      }
    })

    reports = [("a", "id", "1\n2\n3"), ("b", "dept", "Law\nArt\nLaw"), ("c", "grade", "A\nB\nA")]
    ended = outcome(start_batch(reports.map(report => "{report.0},{report.1},,"), retries: 1))
    ends = [0, 1, 2].map(place => end_of_links(entries, place))
    for position, (name, column, cells) in reports {
      row = ended.stdout.lines()[position + 1]
      if ends[position] is not some(end) {
        expect row.starts_with("{name},failed,")
      } else if ends.count(other => other == end) == 1 {
        expect row == "{name},ok,3,7," and read_file(place_names[end]) == "{column}\n{cells}\n"
      } else {
        expect row.starts_with("{name},failed,") and row.contains("same file")
        expect read_file(place_names[end]) == if entries[end] is :file { "old" } else { none }
      }
    }

    dropped = ended.stdout.count(",failed,")
    expect ended.stderr == "" and summary_has("reports dropped: {dropped}")
  })
}
