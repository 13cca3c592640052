// A write that's repeated under its Idempotency-Key is done once. The server library's own keys
// last for a day, and a rig can be without its link for longer than that, so these last for good.
import error
import json { Json }
import server/db { Tx }
import server/http { SignedIn }
import server/repeats

// Runs `write`, unless this caller has sent this request under its key before. `body` is what the
// request had. Its reply is saved for the repeats. The route has to be added with `key: :ignored`.
pub fn once<B: Json, R: Json + Owned>(
  edit tx: Tx,
  caller: SignedIn<Text>,
  request: http.Request,
  body: B,
  write: fn(edit Tx) -> R fails error.Error,
) -> R {
  sent = request.header("idempotency-key") else return write(edit tx)
  error.check(not sent.is_empty(), "An Idempotency-Key can't be empty.", code: "odd_key")
  key = repeats.key(request, whose: caller.id, text: sent, compared: body, lifetime: forever)
  match tx.once(key, write) {
    :first(reply) | :repeat(reply) => reply
    :different => fail error.conflict("That key was for another request.", code: "key_reused")
    :running => fail repeats.still_running()
  }
}
