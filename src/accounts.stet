// Engineers' accounts and sessions.
import json { Json }
import server/account { Password }
import server/api_keys_sql
import server/auth
import server/http { Anyone, NoLimit, Request, Response, SignedIn }
import server/members
import server/members_sql
import server/verbs { Verbs }

pub const accounts = members_sql.Accounts {}

// A bearer token is a build script's key, or else an engineer's session.
pub fn identify(request: http.SignInRequest) -> auth.SignIn<Text> {
  by_key = api_keys_sql.by_api_key(request.bearer(), members_sql.account_of)
  if by_key is not :unknown { return by_key }
  members_sql.identify_caller(request, accounts)
}

// server/members limits sign-ups and wrong passwords itself, so the routes have no limit.
pub fn add_routes(edit router: http.Router<Text>) {
  router.with(members.slow, group => {
    group.write("POST /signup", (_: Anyone<NoLimit>, request: Request) => {
      members.sign_up_by_name(request, accounts)
    })

    group.write("POST /login", (_: Anyone<NoLimit>, request: Request) => {
      members.log_in_by_name(request, accounts)
    })

    group.write("POST /password", change_password)
  })

  router.write("POST /logout", (caller: SignedIn<Text>, request: Request) => {
    members.log_out(request, caller, accounts)
  })
}

data PasswordChange is Json { password: Password, new_password: Password }

// This ends all of the engineer's sessions and keys, and replies with a new session.
fn change_password(caller: SignedIn<Text>, request: Request, change: PasswordChange) -> Response {
  members.new_password(
    request,
    caller,
    change.password,
    change.new_password,
    accounts,
    (_, member) => { member.to_response() },
  )
}
