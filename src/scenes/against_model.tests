// Drawn histories, which the server and the plain model in src/model.tests have to agree on.
import keys { KeyChecks }
import time { Date }
import server/scenarios { Reply, move_clock }
import /src/compare { as_event, expect_same_day }
import /src/main { fake_keys, with_server }
import /src/model { Line, Step }
import /src/program { Program }
import /src/samples { cased_round_well, delivery }
import ./crew { Worker, new_well }

with scenarios
with Keys, KeyChecks = fake_keys()

// One of a few times in the three days from 2027-02-25, so that entries often share one.
type Slot = Int where 0 <= it <= 11
type Which = Int where 0 <= it <= 7

// The first two of these zones have their midnights at a slot.
type Zone = Int where 0 <= it <= 3
const offsets = [0, -6 * 60, 5 * 60 + 45, 14 * 60]

type Action = enter(Slot, Step) | amend(Which, Slot?, Step) | withdraw(Which) | move_to(Zone)
type Actions = List<Action> where it.size <= 20

fn february(day: Int) -> Date { Date.of(2027, 2, day) else panic("February has that day") }

fn time_of(line: Line) -> Text { "{february(25).start_of_day() + 1m * line.minute}" }

// The standing lines and their entries' ids, in the order that they were first recorded.
data Logbook { lines: List<Line> = [], ids: List<Int> = [], offset: Int = 0, revision: Int = 1 }

// Expects a change to be accepted just if the model allows the lines that it leaves.
fn Logbook.adopt(edit self, lines: [Line], reply: Reply, accepted: Int) -> Bool {
  is_possible = model.are_possible(lines)
  expect reply.status() == if is_possible { accepted } else { 409 }
  if is_possible { @lines = copy lines }
  is_possible
}

fn Logbook.enter(edit self, hand: Worker, line: Line) {
  reply = hand.send(as_event(line.report), time_of(line))
  if @adopt(@lines + [line], reply, 201) { @ids.push(reply.int_at("id")) }
}

fn Logbook.act(edit self, engineer: Worker, action: Action) {
  match action {
    :enter(slot, step) => @enter(engineer, model.line_for(@lines, slot * 6 * 60, step))
    :amend(which, slot, step) => {
      if @lines.is_empty() { return }
      at = @lines.size - 1 - which % @lines.size
      var lines = copy @lines
      minute = lines.remove(at).minute
      line = model.line_for(lines, slot.map(given => given * 6 * 60) else minute, step)
      lines.insert(at, line)
      (event, when) = (as_event(line.report), time_of(line))
      reply = engineer.correct(@ids[at], event, if slot is none { none } else { when })
      if @adopt(lines, reply, 201) { @ids[at] = reply.int_at("id") }
    }
    :withdraw(which) => {
      if @lines.is_empty() { return }
      at = @lines.size - 1 - which % @lines.size
      var lines = copy @lines
      lines.remove(at)
      if @adopt(lines, engineer.withdraw(@ids[at]), 204) { @ids.remove(at) }
    }
    :move_to(zone) => {
      @offset = offsets[zone]
      moved = Program { ..cased_round_well(), utc_offset_minutes: @offset }
      @revision = engineer.revise(moved, @revision).int_at("revision")
    }
  }
}

test "with late entries, corrections and withdrawals, the server agrees with a plain model" (
  actions: Actions,
) {
  set_time_limit(2m)
  with_server(() => {
    (ena, hal) = new_well(cased_round_well())
    _ = hal.record(delivery("barite", 10_000_000), "2027-02-01T00:00:00Z")
    var book = Logbook {}
    for line in model.first_lines(0) { book.enter(hal, line) }
    for action in actions { book.act(ena, action) }

    for day in 24..=28 {
      midnight = (day - 25) * 24 * 60 - book.offset
      wanted = model.day_from(book.lines, midnight) else panic("those lines are possible")
      expect_same_day(hal.day("{february(day)}"), wanted, book.lines.size + 1)
    }
  })
}

// How many seconds a server's clock is out by.
type Skew = Int where -1_500 <= it <= 1_500
type Undated = List<(Skew, Step)> where it.size <= 12

test "entries with no time count in the order they're saved, whatever the clock says" (
  steps: Undated,
) {
  set_time_limit(2m)
  with_server(() => {
    (_, hal) = new_well(cased_round_well(), [delivery("barite", 10_000_000)])
    var book = Logbook { lines: model.first_lines(0) }, last_skew = 0, id = 0
    for line in book.lines { id = hal.record(as_event(line.report)) }
    for (skew, step) in steps {
      move_clock(1s * (skew - last_skew))
      last_skew = skew

      // Correcting the last entry to what it was has to work too, and to change nothing.
      id = hal.correct(id, as_event(book.lines[book.lines.size - 1].report)).int_at("id")
      line = model.line_for(book.lines, 0, step)
      reply = hal.send(as_event(line.report))
      if book.adopt(book.lines + [line], reply, 201) { id = reply.int_at("id") }
    }

    wanted = model.day_from(book.lines, 0) else panic("those lines are possible")
    expect_same_day(hal.day(), wanted, book.lines.size + 1)
  })
}
