// Steps that the tests of the server share.
import json
import server/scenarios { Reply, TestClient, anonymous, as_user }

pub fn password_of(name: Str) -> Text { "the password of {name}" }

pub fn credentials(name: Str, password: Str) -> Text {
  json.object().put("name", name).put("password", password).finish()
}

pub fn sign_up(name: Str) -> TestClient {
  as_user(name).with_login(anonymous().post("/signup", credentials(name, password_of(name))))
}

pub fn log_in(name: Str) -> TestClient {
  as_user(name).with_login(anonymous().post("/login", credentials(name, password_of(name))))
}

pub fn change_password(client: TestClient, password: Str, new_password: Str) -> Reply {
  body = json.object().put("password", password).put("new_password", new_password).finish()
  client.post("/password", body)
}
