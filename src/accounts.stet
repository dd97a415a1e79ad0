// People log in with a name and a password.
import server/http { Anyone, NoLimit, Request }
import server/members
import server/verbs { Verbs }
import ./access { people }

pub fn add_routes(edit router: http.Router<Text>) {
  router.with(members.slow, group => { group.write("POST /login", log_in) })
}

// The library slows down anyone who guesses.
fn log_in(_: Anyone<NoLimit>, request: Request) -> http.Response {
  members.log_in_by_name(request, people)
}
