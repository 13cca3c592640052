// A plain model of the sample rig, which tracks whole liters and float kilograms, and drills a
// meter at a time. It calls none of the program's code.

pub type Pit = Int where 0 <= it <= 2
pub type Tons = Int where 1 <= it <= 25
pub type Run = Int where 0 <= it <= 130

// In a `gauge`, the rig has drilled and leaked without telling anyone.
pub type Step =
  | brine(Pit, Tons)
  | barite(Pit, Tons)
  | pump(Pit, Tons)
  | spill(Pit, Tons)
  | drill(Run)
  | gauge(Pit, Run, Run)
  | midnight

pub const pit_names: List<Text> = ["active", "mix", "spare"]
const capacities = [60_000, 20_000, 30_000]

// The last item of `unexplained` is the surface's.
pub data Day {
  added: Int = 0,
  spilled: Int = 0,
  cuttings: [Int; 3] = [0; 3],
  unexplained: [Int; 4] = [0; 4],
  closing: Int = 0,
}

// The first pit's kilograms include those in the hole.
pub data Rig {
  liters: [Int; 3] = [0; 3],
  kilograms: [F64; 3] = [0.0; 3],
  hole: Int = 0,
  depth: Int = 0,
  today: Day = Day {},
}

pub fn Rig.volume(self, pit: Pit) -> Int {
  @liters[pit] + if pit == 0 { @hole } else { 0 }
}

pub fn Rig.is_possible(self) -> Bool {
  @depth <= 1_000 and [0, 1, 2].all(pit => 0 <= @liters[pit] <= capacities[pit])
}

fn Rig.put(edit self, pit: Pit, liters: Int, kilograms: F64) {
  @liters[pit] += liters
  @kilograms[pit] += kilograms
}

fn Rig.remove(edit self, pit: Pit, liters: Int) -> F64 {
  kilograms = @kilograms[pit] * F64(liters) / F64(max(@volume(pit), 1))
  @put(pit, -liters, -kilograms)
  kilograms
}

fn Rig.layer(self) -> Int {
  if @depth == 0 { 3 } else if @depth <= 100 { 0 } else if @depth <= 150 { 1 } else { 2 }
}

fn Rig.drill(edit self, meters: Int) {
  for _ in 0..meters {
    @depth += 1
    rock = if @depth <= 200 { 100 } else { 50 }
    carried = rock * [50, 0, 20][@layer()] / 100
    _ = @remove(0, carried)
    @today.cuttings[@layer()] += carried
    @liters[0] -= rock
    @hole += rock
  }
}

pub fn Rig.step(edit self, step: Step) {
  match step {
    :brine(pit, tons) => {
      @put(pit, tons * 800, F64(tons * 1_000))
      @today.added += tons * 800
    }
    :barite(pit, tons) => {
      @put(pit, tons * 250, F64(tons * 1_000))
      @today.added += tons * 250
    }
    :pump(pit, tons) => {
      kilograms = @remove(pit, tons * 400)
      @put((pit + 1) % 3, tons * 400, kilograms)
    }
    :spill(pit, tons) => {
      _ = @remove(pit, tons * 10)
      @today.spilled += tons * 10
    }
    :drill(meters) => @drill(meters)
    :gauge(pit, meters, leaked) => {
      @drill(meters)
      _ = @remove(pit, leaked)
      @today.unexplained[if pit == 0 { @layer() } else { 3 }] += leaked
    }
    :midnight => @today = Day {}
  }

  @today.closing = @liters.sum() + @hole
}
