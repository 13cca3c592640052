// A plain model of the round well's rig with its casings planned, which tracks whole liters and
// float densities, and drills a meter at a time. It calls none of the program's code.

pub type Pit = Int where 0 <= it <= 2
pub type Stratum = Int where 0 <= it <= 2
pub type Tons = Int where 1 <= it <= 25
pub type Run = Int where 0 <= it <= 130
pub type Leak = Int where -130 <= it <= 130
pub type Fortieths = Int where 1 <= it <= 8
pub type Nudge = Int where -1 <= it <= 1

// Spilled, dumped or lost to equipment.
pub type Waste = Int where 0 <= it <= 2

// The upper section or the lower.
pub type Leg = Int where 0 <= it <= 1

// The cement's top, in twentieths of the depth of its section's bottom.
pub type Cement = Int where 0 <= it <= 21
pub type Stores = List<(Pit, Tons)> where it.size <= 2
pub data Job { leg: Leg, cement: Cement?, dumped: Tons?, stored: Stores }

pub type Chore =
  | brine(Pit, Tons)
  | barite(Pit, Tons)
  | pump(Pit, Tons)
  | waste(Pit, Waste, Tons)
  | seep(Stratum, Tons)
  | case(Job)

// What tests draw. Before a `gauge` or a `glance`, the rig has leaked without telling anyone. A
// `gauge` also has the first news of some drilling, and a `glance` has no depth. A `finish` reads
// the active tank at the bottom of the section that's being drilled. A `surprise` finds a pit
// higher than it was booked, by some fortieths of its capacity and a liter more or less.
pub type Step =
  | chore(Chore)
  | drill(Run)
  | gauge(Pit, Run, Leak)
  | glance(Pit, Leak)
  | finish(Tons)
  | surprise(Pit, Fortieths, Nudge)

// What a hand writes down, which stays as it is when an earlier line changes.
pub type Report = chore(Chore) | depth(Int) | level(Pit, Int, Int?)
pub data Line { minute: Int, report: Report }

pub const pit_names: List<Text> = ["active", "mix", "spare"]
pub const stratum_names: List<Text> = ["clay", "salt", "sand"]
const capacities = [60_000, 20_000, 30_000]
const tops = [0, 100, 150]
pub const bottoms = [200, 1_000]

// Each casing's top, and the liters that a meter of it takes up and holds.
const casings = [(0, 80, 70), (120, 40, 30)]

// The last item of `unexplained` is the surface's, and `missing` has the same liters by pit.
pub data Tally {
  added: Int = 0,
  wasted: [Int; 3] = [0; 3],
  meters: [Int; 3] = [0; 3],
  cuttings: [Int; 3] = [0; 3],
  seeped: [Int; 3] = [0; 3],
  behind: [Int; 3] = [0; 3],
  new_hole: Int = 0,
  displaced: Int = 0,
  unexplained: [Int; 4] = [0; 4],
  missing: [Int; 3] = [0; 3],
}

// The first pit's density is also that of the mud in the hole.
pub data Rig {
  liters: [Int; 3] = [0; 3],
  densities: [F64; 3] = [1_000.0; 3],
  hole: Int = 0,
  depth: Int = 0,
  is_cased: [Bool; 2] = [false; 2],
  today: Tally = Tally {},
}

pub data Day { opening: Rig, closing: Rig }

// A tankful and some more, so that most steps are possible.
pub fn first_lines(minute: Int) -> List<Line> {
  List.filled(2, Line { minute, report: :chore(:brine(0, 25)) })
}

// The rig just before a minute, or none if the lines can't have happened. Its tally is from `since`
// on. Lines of the same minute count in the order that they're listed.
pub fn rig_before(lines: [Line], until: Int, since: Int = 0) -> Rig? {
  var rig = Rig {}
  for line in lines.filter(each => each.minute < until).sorted_by(each => each.minute) {
    if not rig.note(line.report) { return none }
    if line.minute < since { rig.today = Tally {} }
  }

  rig
}

pub fn are_possible(lines: [Line]) -> Bool { rig_before(lines, Int.max_value()) is not none }

pub fn day_from(lines: [Line], midnight: Int) -> Day? {
  Day {
    opening: try rig_before(lines, midnight),
    closing: try rig_before(lines, midnight + 24 * 60, midnight),
  }
}

// What a hand would write for a step that comes after the lines up to that minute.
pub fn line_for(lines: [Line], minute: Int, step: Step) -> Line {
  var rig = rig_before(lines, minute + 1) else Rig {}
  report: Report = match step {
    :chore(chore) => :chore(chore)
    :drill(meters) => :depth(rig.depth + meters)
    :gauge(pit, meters, leaked) => {
      rig.drill_to(rig.depth + meters)
      :level(pit, max(rig.liters[pit] - leaked, 0), rig.depth)
    }
    :glance(pit, leaked) => :level(pit, max(rig.liters[pit] - leaked, 0), none)
    :finish(tons) => :level(0, tons * 2_000, bottoms[if rig.depth < 200 { 0 } else { 1 }])
    :surprise(pit, fortieths, nudge) =>
      :level(pit, rig.liters[pit] + capacities[pit] * fortieths / 40 + nudge, rig.depth)
  }

  Line { minute, report }
}

fn Rig.put(edit self, pit: Pit, liters: Int, density: F64) {
  had = F64(@liters[pit] + if pit == 0 { @hole } else { 0 })
  @densities[pit] = (had * @densities[pit] + F64(liters) * density) / (had + F64(liters))
  @liters[pit] += liters
}

fn layer_at(depth: Int) -> Int {
  if depth == 0 { 3 } else if depth <= 100 { 0 } else if depth <= 150 { 1 } else { 2 }
}

fn Rig.layer(self) -> Int { layer_at(@depth) }

fn Rig.is_at_a_shoe(self) -> Bool { [0, 1].any(leg => @is_cased[leg] and @depth == bottoms[leg]) }

// The liters in the meter of hole that ends at this depth.
fn Rig.in_meter(self, depth: Int) -> Int {
  if @is_cased[1] and depth > 120 { return 30 }
  if depth > 200 { 50 } else if @is_cased[0] { 70 } else { 100 }
}

// Returns false if that can't have happened.
fn Rig.case(edit self, job: Job) -> Bool {
  ((top, outer, inner), bottom) = (casings[job.leg], bottoms[job.leg])
  cement_top = job.cement.map(twentieths => twentieths * bottom / 20) else top
  if @is_cased[job.leg] or @depth != bottom or not (top <= cement_top <= bottom) { return false }

  for depth in top + 1..=bottom {
    behind = if depth <= cement_top { @in_meter(depth) - outer } else { 0 }
    displaced = @in_meter(depth) - inner - behind
    @hole -= behind + displaced
    @liters[0] += displaced
    @today.behind[layer_at(depth)] += behind
    @today.displaced += displaced
  }

  @is_cased[job.leg] = true
  @liters[0] -= (job.dumped else 0) * 1_000
  @today.wasted[1] += (job.dumped else 0) * 1_000
  for (pit, tons) in job.stored {
    if pit == 0 { return false }
    @liters[0] -= tons * 500
    @put(pit, tons * 500, @densities[0])
  }

  true
}

fn Rig.drill_to(edit self, depth: Int) {
  while @depth < depth {
    @depth += 1
    rock = if @depth <= 200 { 100 } else { 50 }
    carried = rock * [50, 0, 20][@layer()] / 100
    @today.meters[@layer()] += 1
    @today.cuttings[@layer()] += carried
    @liters[0] -= rock + carried
    @hole += rock
    @today.new_hole += rock
  }
}

// Returns false if that can't have happened.
fn Rig.do(edit self, chore: Chore) -> Bool {
  match chore {
    :brine(pit, tons) => {
      @put(pit, tons * 800, 1_250.0)
      @today.added += tons * 800
    }
    :barite(pit, tons) => {
      @put(pit, tons * 250, 4_000.0)
      @today.added += tons * 250
    }
    :pump(pit, tons) => {
      @liters[pit] -= tons * 400
      @put((pit + 1) % 3, tons * 400, @densities[pit])
    }
    :waste(pit, waste, tons) => {
      @liters[pit] -= tons * 10
      @today.wasted[waste] += tons * 10
    }
    :seep(stratum, tons) => {
      if @depth <= tops[stratum] { return false }
      @liters[0] -= tons * 30
      @today.seeped[stratum] += tons * 30
    }
    :case(job) => return @case(job)
  }

  true
}

// Returns false if that can't have happened.
fn Rig.note(edit self, report: Report) -> Bool {
  match report {
    :chore(chore) => if not @do(chore) { return false }
    :depth(depth) => {
      if depth < @depth { return false }
      @drill_to(depth)
    }
    :level(pit, liters, depth) => {
      if (depth else @depth) < @depth or pit == 0 and depth is none { return false }
      @drill_to(depth else @depth)
      place = if pit == 0 and not @is_at_a_shoe() { @layer() } else { 3 }
      @today.unexplained[place] += @liters[pit] - liters
      @today.missing[pit] += @liters[pit] - liters
      gain = liters - @liters[pit]
      if pit != 0 and gain > capacities[pit] / 20 { @put(pit, gain, 1_000.0) }
      @liters[pit] = liters
    }
  }

  @depth <= 1_000 and [0, 1, 2].all(pit => 0 <= @liters[pit] <= capacities[pit])
}
