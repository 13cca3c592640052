// The routes for wells and their programs.
import error
import json { Json }
import sql { Row }
import server/db { Page, Tx }
import server/http { Created, SignedIn }
import server/owned
import server/row
import server/verbs { Verbs }
import ./access { Engineer }
import ./journal
import ./program { Diameter, Program }
import ./retries

pub fn add_routes(edit router: http.Router<Text>) {
  router.read("GET /wells", list_wells)
  router.query("GET /wells/:id", show_well)

  // There's room for the largest program, even with every character of its names escaped.
  router.with(http.Options { max_body: 512 << 10 }, group => {
    group.change("POST /wells", add_well, key: :ignored)
    group.change("PUT /wells/:id", revise_well, key: :ignored)
  })
}

data Well is Json, Row { id: Int, revision: Int, program: json.AsText<Program> }
data Listed is Json, Row { id: Int, name: Text? }

fn list_wells(caller: SignedIn<Text>, paging: owned.Wanted<100>) -> Page<Listed> {
  rows: sql.Rows<Listed> = "select id, program ->> 'name' as name from {access.wells(caller)}"
  db.page<Listed>(rows, "id", paging.page())
}

fn show_well(caller: SignedIn<Text>, edit tx: Tx, id: Int) -> Well {
  error.found(tx.find<Well>(access.wells(caller), id))
}

// Call this inside `retries.once`, so that a write from before this limit can still be repeated.
fn check_casings(program: Program) {
  for at, section in program.sections {
    casing = section.casing else continue

    // The outer diameter is always the larger.
    _ = error.check_field(
      "sections[{at}].casing",
      Diameter.of(casing.inner_diameter_mm),
      "its diameters must be at least 50 mm",
    )
  }
}

data Saved is Row { id: Int, revision: Int }
Saved is Json { is_saved = true }

fn add_well(
  engineer: Engineer,
  edit tx: Tx,
  request: http.Request,
  new: Program,
) -> Created<Saved> {
  Created(retries.once(edit tx, engineer.caller, request, new, first => {
    check_casings(new)
    row.required(first.execute_one<Saved>("""
      insert into {access.new_wells(engineer)} (program) values ({json.AsText(copy new)})
      returning id, revision
      """))
  }))
}

// `revision` is the one that the engineer read, so that nobody undoes a change they haven't seen.
// `rewrite_past` is an optional so that a request without it has the JSON that it always had, which
// is what a repeat under an old key is compared with.
data Revised is Json { revision: Int, program: Program, rewrite_past: Bool? = none }

// The new program applies to the whole history, as when a layer began higher than was forecast.
fn revise_well(
  engineer: Engineer,
  edit tx: Tx,
  request: http.Request,
  id: Int,
  revised: Revised,
) -> Saved {
  retries.once(edit tx, engineer.caller, request, revised, first => {
    check_casings(revised.program)
    may_rewrite_past = revised.rewrite_past else false
    journal.revise(edit first, engineer.caller, id, may_rewrite_past, (same, locked) => {
      same.execute_one<Saved>("""
        update {access.well_to_revise(engineer, locked)}
        set program = {json.AsText(copy revised.program)}, revision = revision + 1
        where revision = {revised.revision} returning id, revision
        """)
        else fail error.conflict(
          "The program has changed since that revision.",
          code: "stale_revision",
        )
    })
  })
}
