// Helpers for the tests that run the real server on a simulated network, disk and clock. A scene
// begins on 2027-03-01, just after 09:00 UTC.
import server/scenarios { Reply, TestClient, anonymous, as_user }
import ./main

pub fn with_server(scene: fn()) { scenarios.run(main.main, scene) }

pub fn sign_up(name: Str) -> TestClient {
  as_user(name).with_login(anonymous().post("/join", "name={name}&password={name}+password", :form))
}

pub fn log_in(name: Str) -> TestClient {
  as_user(name)
    .with_login(anonymous().post("/login", "name={name}&password={name}+password", :form))
}

// A debut that closes on March 3, and starts at 7 in the evening of March 6, Manila time.
pub fn plan(celebrant: Str) -> Text {
  """
    \{"celebrant": "{celebrant}", "celebrant_name": "Maria Clara Santos",
     "closes_at": "2027-03-03T12:00:00+08:00", "starts_at": "2027-03-06T19:00:00+08:00",
     "segments": [\{"name": "Roses", "kind": "dance", "seconds_each": 90},
                  \{"name": "Candles", "kind": "speech", "seconds_each": 30}]}
    """
}
