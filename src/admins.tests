import json
import server/scenarios { Reply, anonymous }
import ./main { with_server }

with scenarios

fn login(name: Str, password: Str) -> Text {
  json.object().put("name", name).put("password", password).finish()
}

fn try_password(name: Str, password: Str) -> Reply {
  anonymous().post("/login", login(name, password))
}

test "the chief logs in with the password from the settings" {
  with_server(() => {
    expect try_password("chief", "chief's password").status() == 200
    expect try_password("chief", "a wrong guess").status() == 401
    expect try_password("nobody", "chief's password").status() == 401
  })
}
