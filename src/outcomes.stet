// The reply of a write whose refusal says what's in the way, which an error has no room for.
import json { Json }
import server/http { Reply }

pub type Outcome<Done, Refusal> = done(Done) | refused(Refusal)

pub Outcome<Done: Reply, Refusal: Json> is Reply {
  fn respond(take self) -> http.Response {
    claim if old self is :refused(_) { result.status == 409 }

    match take self {
      :done(done) => Reply.respond(done)
      :refused(refusal) => http.json(409, json.encode(refusal))
    }
  }
}

// A write that's done, and has nothing to show, gets 204.
pub proof fn no_content_is_204<Refusal: Json + Copy>(outcome: Outcome<http.NoContent, Refusal>) {
  claim if outcome is :done(_) { Reply.respond(outcome).status == 204 }
}
