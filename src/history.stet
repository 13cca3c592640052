// A well's state is never stored. It's worked out from the entries, in the order of their times, so
// an entry that comes late or is corrected changes all that follows from it.
import json
import sql { Row }
import ./events { Event }
import ./ledger { Ledger, Refusal }
import ./program { Program }

pub data Entry is Row { id: Int, at: Moment, event: json.AsText<Event> }

// The entries are in the order of their times.
pub data History { program: Program, entries: List<Entry> }

// The first entry that can't have happened after those before it.
pub data Impossible { entry: Int, at: Moment, refusal: Refusal }

pub fn History.replay(self) -> Ledger fails Impossible {
  var ledger = Ledger(@program)
  book(edit ledger, @entries)
  ledger
}

fn book(edit ledger: Ledger, entries: [Entry]) fails Impossible {
  for entry in entries {
    ledger.record(entry.event.value) catch refusal {
      fail Impossible { entry: entry.id, at: entry.at, refusal }
    }
  }
}
