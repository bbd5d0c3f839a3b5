// These tests run the real server on a simulated network, disk and clock. Each begins on Monday
// 2027-03-01, just after 09:00 UTC.
import server/scenarios { TestClient, anonymous, as_user, kill, start }

with scenarios

const admin_settings: List<Text> = ["ADMIN_NAME=admin", "ADMIN_PASSWORD=admin password"]

fn with_server(scene: fn()) { scenarios.run(main, settings: admin_settings, scene) }

fn log_in(name: Str) -> TestClient {
  as_user(name)
    .with_login(anonymous().post("/login", "name={name}&password={name}+password", :form))
}

fn sign_up(name: Str) -> TestClient {
  as_user(name).with_login(anonymous().post("/join", "name={name}&password={name}+password", :form))
}

// A helper who can do everything, and works these hours every day.
fn helper_json(name: Str, from: Str = "06:00", until: Str = "23:00") -> Text {
  shifts = "[\{\"from\":\"{from}\",\"until\":\"{until}\"}]"
  "\{\"name\":\"{name}\",\"skills\":[\"meal\",\"bathing\",\"bedtime\"],\"shifts\":{shifts}}"
}

fn add_helper(admin: TestClient, name: Str, from: Str = "06:00", until: Str = "23:00") -> Text {
  admin.post("/helpers", helper_json(name, from, until)).text_at("id")
}

test "a coordinator enters and edits a helper, who outlasts a crash" {
  with_server(() => {
    admin = log_in("admin")
    ann = add_helper(admin, "Ann")
    expect admin.put("/helpers/{ann}", helper_json("Ann Lee")).status() == 200
    expect admin.put("/helpers/nobody", helper_json("Bo")).status() == 404
    expect admin.post("/helpers", helper_json("Bo", "12:00", "11:00")).status() == 400

    kill()
    start([])
    listed = admin.get("/helpers")
    expect listed.int_at("helpers.size") == 1 and listed.text_at("helpers.0.name") == "Ann Lee"
    expect sign_up("eve").get("/helpers").status() == 403
  })
}
