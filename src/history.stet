// A well's state is never stored. It's worked out from the entries, in the order of their times, so
// an entry that comes late or is corrected changes all that follows from it.
import json
import sql { Row }
import ./events { Event }
import ./ledger { Ledger, Refusal }
import ./program { Name, Program }
import ./reckoning { Figure }

pub data Entry is Row { id: Int, at: Moment, event: json.AsText<Event> }

pub data History { program: Program, entries: List<Entry> }
  where every at in 1..entries.size { entries[at - 1].at <= entries[at].at }

// The first entry that can't have happened after those before it.
pub data Impossible { entry: Int, at: Moment, refusal: Refusal }

pub spec fn History.before(self, moment: Moment) -> [Entry] {
  @entries.filter(entry => entry.at < moment)
}

// The products that any of the entries names.
pub fn History.products_in_use(self) -> Set<Name> {
  var names = Set<Name>()
  for entry in @entries { names.extend(entry.event.value.products_named()) }
  names
}

// Whether a ledger has the depth, the casings and the levels that these entries give.
pub spec fn stands_after(ledger: Ledger, program: Program, entries: [Entry]) -> Bool {
  ledger.program == program
    and ledger.depth == reckoning.depth(entries)
    and ledger.linings == reckoning.linings(program, entries)
    and every at, tank in ledger.tanks {
      tank.liters.units == reckoning.level(program, entries, at)
    }
}

pub fn History.replay(self) -> Ledger fails Impossible {
  claim if succeeds { stands_after(result, @program, @entries) }

  var ledger = Ledger(@program)
  @book(edit ledger, 0, @entries.size)
  ledger
}

// Returns the ledger as it was just before each of these times. The second has the period's
// account.
pub fn History.replay_period(self, from: Moment, until: Moment) -> (Ledger, Ledger)
    fails Impossible {
  require from <= until
  claim if succeeds {
    result.1.opening == result.0.held() and result.0.depth <= result.1.depth
  }

  claim if succeeds { stands_after(result.0, @program, @before(from)) }
  claim if succeeds { stands_after(result.1, @program, @before(until)) }
  claim every figure: Figure {
    if succeeds {
      result.1.total(figure) == reckoning.between(@program, @before(from), @before(until), figure)
    }
  }

  (first, past_last) = (@count_before(from), @count_before(until))
  var start = Ledger(@program)
  @book(edit start, 0, first)
  start.begin_period()

  var end = copy start
  @book(edit end, first, past_last)
  (start, end)
}

fn History.count_before(self, moment: Moment) -> Size {
  claim result <= @entries.size and @entries[..result] == @before(moment)
  claim every at, entry in @entries { (at < result) == (entry.at < moment) }

  @entries.partition_point(entry => entry.at < moment)
}

// Books the entries in `first..past_last`, in a ledger that has all those before them.
fn History.book(self, edit ledger: Ledger, first: Size, past_last: Size) fails Impossible {
  proved require first <= past_last <= @entries.size
  proved require stands_after(ledger, @program, @entries[..first])
  claim ledger.opening == old ledger.opening and ledger.depth >= old ledger.depth
  claim if succeeds { stands_after(ledger, @program, @entries[..past_last]) }
  claim every figure: Figure {
    if succeeds {
      ledger.total(figure)
        == (old ledger).total(figure)
          + reckoning.between(@program, @entries[..first], @entries[..past_last], figure)
    }
  }

  for at in first..past_last {
    invariant stands_after(ledger, @program, @entries[..at])
    invariant every figure: Figure {
      ledger.total(figure)
        == (old ledger).total(figure)
          + reckoning.between(@program, @entries[..first], @entries[..at], figure)
    }

    entry = @entries[at]
    spec before = ledger
    ledger.record(entry.event.value) catch refusal {
      fail Impossible { entry: entry.id, at: entry.at, refusal }
    }

    spec (done, event) = (@entries[..at], entry.event.value)
    spec level = reckoning.level(@program, done, reckoning.tank_read_or_active(@program, event))
    prove before.tanks[reckoning.tank_read_or_active(@program, event)].liters.units == level
    prove every figure: Figure {
      ledger.total(figure) - before.total(figure)
        == reckoning.share(before.wellbore(), level, event, figure)
    }

    prove every figure: Figure {
      reckoning.between(@program, done, @entries[..at + 1], figure)
        == reckoning.share(reckoning.wellbore(@program, done), level, event, figure)
    }

    prove every figure: Figure {
      ledger.total(figure) - before.total(figure)
        == reckoning.between(@program, done, @entries[..at + 1], figure)
    }
  }
}
