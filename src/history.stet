// A well's state is never stored. It's worked out from the entries, in the order of their times, so
// an entry that comes late or is corrected changes all that follows from it.
import json
import sql { Row }
import ./events { Event }
import ./ledger { Ledger, Refusal }
import ./program { Program }

pub data Entry is Row { id: Int, at: Moment, event: json.AsText<Event> }

// The entries are in the order of their times.
pub data History { program: Program, entries: List<Entry> }

// The first entry that can't have happened after those before it.
pub data Impossible { entry: Int, at: Moment, refusal: Refusal }

pub fn History.replay(self) -> Ledger fails Impossible {
  var ledger = Ledger(@program)
  book(edit ledger, @entries)
  ledger
}

// Returns the ledger as it was just before each of these times. The second has the period's
// account.
pub fn History.replay_period(self, from: Moment, until: Moment) -> (Ledger, Ledger)
    fails Impossible {
  require from <= until
  claim if succeeds { result.1.opening == result.0.held() }

  first = @entries.partition_point(entry => entry.at < from)
  past_last = @entries.partition_point(entry => entry.at < until)
  var start = Ledger(@program)
  book(edit start, @entries[..first])
  start.begin_period()

  var end = copy start
  book(edit end, @entries[first..past_last])
  (start, end)
}

fn book(edit ledger: Ledger, entries: [Entry]) fails Impossible {
  claim ledger.opening == old ledger.opening

  for entry in entries {
    ledger.record(entry.event.value) catch refusal {
      fail Impossible { entry: entry.id, at: entry.at, refusal }
    }
  }
}
