// Signing up, and logging in and out.
import error
import server/http { Anyone, NoLimit, Request, Response, SignedIn }
import server/members
import server/verbs { Verbs }
import ./state { database }

// The library's usual rule for names allows 64 bytes, so `join` has its own.
pub const options = members.Options { names: :custom }

pub fn add_routes(edit router: http.Router<Text>) {
  router.write("POST /logout", log_out)

  // These hash a password, so they get a longer time limit.
  router.with(members.slow, group => {
    group.write("POST /join", join)
    group.write("POST /login", log_in)
  })
}

// The library keeps up to 254 bytes, which is 63 characters if they all take four.
fn check_length(name: Str) {
  if name.char_count() > 64 or name.size > 254 {
    fail error.bad_request(
      "that name is too long. It may have up to 64 characters, or 63 if they're emoji or the like",
      code: "bad_name",
    )
  }
}

// server/members limits the rate of these two itself.
fn join(_: Anyone<NoLimit>, request: Request) -> Response {
  check_length(members.login_in(request, "name").name)
  members.sign_up_by_name(request, database)
}

fn log_in(_: Anyone<NoLimit>, request: Request) -> Response {
  members.log_in_by_name(request, database)
}

fn log_out(caller: SignedIn<Text>, request: Request) -> Response {
  members.log_out(request, caller, database)
}
