import ./availability { Supply }
import ./equipment { Part, Quantity }
import ./plan { Outlook }
import ./sample_rows { lids_for }

// It's day 0, and lids take a day to wash. Each booking is a number of lids, a pickup and a return.
fn lids_given(supply: Supply, wanted: [(Quantity, Int, Int)]) -> List<Int> {
  lid = Outlook {
    part: Part { name: "Lid", wash_days: 1 },
    today: Date.from_day_number(0),
    left: supply,
  }

  queue = wanted.map(((count, pickup, due)) => (Text(""), lids_for("ann", count, pickup, due)))
  share_out(Plan { parts: Map.of_pairs([("lid", lid)]) }, queue)
    .map(share => share.lines[0].line.quantity - (share.short.get("lid") else 0))
}

test "what a short booking can't use is left for a later one" {
  supply = Supply { usable: 10, holds: [Hold { count: 7, from: 0, until: 2 }] }
  expect lids_given(supply, [(8, 1, 3), (9, 3, 4), (2, 3, 3), (10, 5, 5)]) == [3, 7, 0, 10]
}

expect lids_given(Supply { usable: 0 }, []).is_empty()

// Every screen shares out each part, and the server stops a request after ten seconds.
test "two years of a hundred bookings a day are shared out in moments" {
  wanted = List.filled_by(73_000, i => (Quantity(1), i / 100, i / 100 + 1))
  expect lids_given(Supply { usable: 199 }, wanted).count(given => given == 0) == 365
}
