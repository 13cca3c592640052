// Puts the model's reports in the program's terms, and compares their accounts of a day.
import ./daily { Account, Totals }
import ./events { Addition, CasingJob, DownholeLoss, Event, StoredMud, SurfaceCause, SurfaceLoss }
import ./model { Day, Report, pit_names, stratum_names }
import ./samples { depth, level, sacks, transfer }
import ./units { Liters, Meters }

pub fn as_event(report: Report) -> Event {
  match report {
    :chore(:brine(pit, tons)) => :add(Addition {
      tank: pit_names[pit],
      fluid_liters: Liters(tons * 800),
      fluid_density: 1_250,
    })
    :chore(:barite(pit, tons)) => sacks(pit_names[pit], "barite", tons * 40)
    :chore(:pump(pit, tons)) =>
      transfer(pit_names[pit], pit_names[(pit + 1) % 3], Liters(tons * 400))
    :chore(:waste(pit, waste, tons)) => :loss(SurfaceLoss {
      tank: pit_names[pit],
      cause: [SurfaceCause.spilled, :dumped, :equipment][waste],
      liters: Liters(tons * 10),
    })
    :chore(:seep(stratum, tons)) =>
      :downhole_loss(DownholeLoss { layer: stratum_names[stratum], liters: Liters(tons * 30) })
    :chore(:case(job)) => :casing(CasingJob {
      section: if job.leg == 0 { "upper" } else { "lower" },
      cement_top_m: job.cement.map(twentieths => Meters(twentieths * model.bottoms[job.leg] / 20)),
      dumped_liters: Liters((job.dumped else 0) * 1_000),
      stored: job.stored.map(((pit, tons)) => StoredMud {
        tank: pit_names[pit],
        liters: Liters(tons * 500),
      }),
    })
    :depth(meters) => depth(Meters(meters))
    :level(pit, liters, some(meters)) => level(pit_names[pit], Liters(liters), Meters(meters))
    :level(pit, liters, none) => level(pit_names[pit], Liters(liters))
  }
}

// Each figure is less than a barrel out, they balance, and no more of them miss the nearest barrel
// than that takes.
fn expect_barrels(got: Totals<Int>, day: Account) {
  exact = [
    day.opening_liters,
    day.closing_liters,
    day.new_hole_liters,
    day.displaced_liters,
    day.added_liters,
    day.named_loss_liters,
    day.unexplained_liters,
  ].map(liters => F64(liters) / 158.987)
  figures = [
    got.opening,
    got.closing,
    got.new_hole,
    got.displaced,
    got.added,
    got.named_loss,
    got.unexplained,
  ]
  for at, figure in figures { expect (F64(figure) - exact[at]).abs() < 1.0 }
  expect got.opening + got.added == got.closing + got.named_loss + got.unexplained

  best = exact.map(barrels => barrels.round().to_int() else panic("a well's barrels fit an Int"))
  expect figures[..4] == best[..4]
  out_by = best[0] + best[4] - best[1] - best[5] - best[6]
  expect [4, 5, 6].count(at => figures[at] != best[at]) == out_by.abs()
}

// Each of the well's `entries` may round a density by half a gram per cubic meter.
pub fn expect_same_day(day: Account, wanted: Day, entries: Int) {
  (opening, closing, tally) = (wanted.opening, wanted.closing, wanted.closing.today)
  expect day.opening_depth_m == Meters(opening.depth)
    and day.closing_depth_m == Meters(closing.depth)
  expect day.opening_liters == Liters(opening.liters.sum() + opening.hole)
  expect day.closing_liters == Liters(closing.liters.sum() + closing.hole)
  expect day.new_hole_liters == Liters(tally.new_hole)
  expect day.displaced_liters == Liters(tally.displaced)
  expect day.added_liters == Liters(tally.added)
  expect day.named_loss_liters
    == Liters(tally.wasted.sum() + tally.cuttings.sum() + tally.seeped.sum() + tally.behind.sum())
  expect day.unexplained_liters == Liters(tally.unexplained.sum())
  expect_barrels(day.barrels, day)

  expect day.surface.spilled_liters == Liters(tally.wasted[0])
  expect day.surface.dumped_liters == Liters(tally.wasted[1])
  expect day.surface.equipment_liters == Liters(tally.wasted[2])
  expect day.surface.unexplained_liters == Liters(tally.unexplained[3])

  shown = [0, 1, 2].filter(
    at => tally.meters[at] > 0
      or tally.seeped[at] > 0
      or tally.behind[at] > 0
      or tally.unexplained[at] != 0
  )
  expect day.layers.map(row => copy row.name) == shown.map(at => copy stratum_names[at])
  for index, at in shown {
    row = day.layers[index]
    expect row.drilled_m == Meters(tally.meters[at])
    expect row.cuttings_liters == Liters(tally.cuttings[at])
    expect row.downhole_liters == Liters(tally.seeped[at])
    expect row.behind_casing_liters == Liters(tally.behind[at])
    expect row.unexplained_liters == Liters(tally.unexplained[at])
  }

  expect day.tanks.map(row => copy row.name) == pit_names
  for pit, row in day.tanks {
    expect row.opening_liters == Liters(opening.liters[pit])
    expect row.closing_liters == Liters(closing.liters[pit])
    expect row.unexplained_liters == Liters(tally.missing[pit])
    expect (F64(row.closing_density) - closing.densities[pit]).abs() < 0.0005 * F64(entries)
  }
}
