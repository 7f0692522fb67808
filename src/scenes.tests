// Helpers for the tests that run the real server on a simulated network, disk and clock. A scene
// begins on 2027-03-01, just after 09:00 UTC.
import json
import time
import server/scenarios { Reply, TestClient, anonymous, as_user, checkpoint, wait }
import ./cue_cards { CueCard }
import ./guest_routes { GuestList }
import ./main
import ./program_routes { CueCards }
import ./songs { Song }

pub fn with_server(scene: fn()) { scenarios.run(main.main, scene) }

// Tries this work with many orders of the server's tasks, and no faults.
pub fn in_any_order<T>(work: fn() -> T) -> T { simulate(only: [], work) }

pub fn refusal(reply: Reply) -> (Int, Text) { (reply.status(), reply.text_at("error")) }

pub fn sign_up(name: Str) -> TestClient {
  as_user(name).with_login(anonymous().post("/join", "name={name}&password={name}+password", :form))
}

pub fn log_in(name: Str) -> TestClient {
  as_user(name)
    .with_login(anonymous().post("/login", "name={name}&password={name}+password", :form))
}

pub fn scene_time() -> Moment { Moment.from_ms(checkpoint().at) }

pub fn wait_until(moment: Moment) { wait(moment - scene_time()) }

// A day and a time in Manila, as in "06T19:00".
pub fn in_march(day_and_time: Str) -> Moment {
  time.parse("2027-03-{day_and_time}:00+08:00") else panic("it's a time")
}

pub fn party_start() -> Moment { in_march("06T19:00") }

const roses_and_candles = """
  \{"name": "Roses", "kind": "dance", "seconds_each": 90},
  \{"name": "Candles", "kind": "speech", "seconds_each": 30}
  """

// A debut that closes on March 3, and starts at 7 in the evening of March 6, Manila time.
pub fn plan(celebrant: Str, segments: Str = roses_and_candles) -> Text {
  """
    \{"celebrant": "{celebrant}", "celebrant_name": "Maria Clara",
     "closes_at": "2027-03-03T12:00:00+08:00", "starts_at": "2027-03-06T19:00:00+08:00",
     "segments": [{segments}]}
    """
}

pub fn spare_songs(count: Size) -> Text {
  json.object().put("songs", List.filled_by(count, i => Song { title: "Waltz {i + 1}" })).finish()
}

pub data Party { host: TestClient, celebrant: TestClient, path: Text }

// Plans a debut that has spare songs, and no guests yet.
pub fn new_party(
  host_name: Str = "tita",
  celebrant_name: Str = "maria",
  segments: Str = roses_and_candles,
  spare_count: Size = 3,
) -> Party {
  (host, celebrant) = (sign_up(host_name), sign_up(celebrant_name))
  path = "/debuts/{host.post("/debuts", plan(celebrant_name, segments)).text_at("id")}"
  expect host.put("{path}/spare-songs", spare_songs(spare_count)).status() == 204
  Party { host, celebrant, path }
}

// A party at which a dance or a short speech takes one minute.
pub fn new_minute_party(spare_count: Size = 5) -> Party {
  segments = """
    \{"name": "Roses", "kind": "dance", "seconds_each": 60},
    \{"name": "Candles", "kind": "speech", "seconds_each": 45},
    \{"name": "Treasures", "kind": "speech", "seconds_each": 45},
    \{"name": "Shots", "kind": "speech", "seconds_each": 45}
    """
  new_party(segments: segments, spare_count: spare_count)
}

pub fn Party.with_another_debut(self, celebrant_name: Str) -> Party {
  Party { ..self, path: "/debuts/{@host.post("/debuts", plan(celebrant_name)).text_at("id")}" }
}

// The guest is announced by their account's name, in capitals.
pub fn Party.send_invitation(self, account: Str, segment: Str) -> Reply {
  invitation = json.object().put("account", account).put("name", account.upper_ascii())
  @host.post("{@path}/guests", invitation.put("segment", segment).finish())
}

// Signs a guest up, and invites them.
pub fn Party.invite(self, account: Str, segment: Str) -> TestClient {
  guest = sign_up(account)
  expect @send_invitation(account, segment).status() == 201
  guest
}

// The body of a tribute, for a guest who arrives at this time on the day of the party.
pub fn submission(clock: Str, speech: Str = "", titles: [Str] = []) -> Text {
  json.object()
    .put("arrives_at", "2027-03-06T{clock}:00+08:00")
    .put("speech", speech)
    .put("songs", titles.map(title => Song { title }))
    .finish()
}

// The body of a tribute that has nothing but its arrival.
pub fn arrival(clock: Str) -> Text {
  json.object().put("arrives_at", "2027-03-06T{clock}:00+08:00").finish()
}

// Invites a guest, who then submits this tribute.
pub fn Party.confirm(self, account: Str, segment: Str, body: Str) -> TestClient {
  guest = @invite(account, segment)
  expect guest.put("{@path}/tribute", body).status() == 204
  guest
}

pub fn Party.close(self) { expect @host.post("{@path}/close", "").status() == 204 }

pub fn Party.send_times(self, closes_at: Moment, starts_at: Moment) -> Reply {
  times = json.object().put("closes_at", closes_at).put("starts_at", starts_at)
  @host.put("{@path}/times", times.finish())
}

// The times are written as for `in_march`.
pub fn Party.move(self, closes: Str, starts: Str) -> Reply {
  @send_times(in_march(closes), in_march(starts))
}

pub fn Party.move_to_next_week(self) -> Reply { @move("10T12:00", "13T19:00") }

// Puts the deadline off, and leaves the party's start as it is.
pub fn Party.reopen(self) { expect @move("05T12:00", "06T19:00").status() == 200 }

pub fn Party.finish(self) { expect @host.post("{@path}/finish", "").status() == 204 }

// Moves a debut that has no guests yet to a few seconds from now. This guest is its only speaker,
// and the host has finished it when this returns.
pub fn Party.hold_now(self, guest: TestClient, account: Str, speech: Str) {
  soon = scene_time() + 10s
  expect @send_times(soon, soon).status() == 200
  expect @send_invitation(account, "Candles").status() == 201
  tribute = json.object().put("arrives_at", soon).put("speech", speech)
  expect guest.put("{@path}/tribute", tribute.finish()).status() == 204
  wait(1m)
  @finish()
}

pub data Cast { party: Party, ben: TestClient, ana: TestClient, bea: TestClient, cora: TestClient }

// Two dancers who want the same song, of whom one comes late, and three speakers, of whom Ana and
// Bea tell the same story.
pub fn new_cast() -> Cast {
  party = new_party()
  _ = party.confirm("carlo", "Roses", submission("19:05", "", ["perfect"]))
  Cast {
    ben: party.confirm("ben", "Roses", submission("18:00", "", ["Perfect", "Tadhana"])),
    ana: party.confirm("ana", "Candles", submission("18:00", "Hi! We got lost in Baguio.")),
    bea: party.confirm(
      "bea",
      "Candles",
      submission("19:08", "You got lost in Baguio, hunting taho."),
    ),
    cora: party.confirm("cora", "Candles", submission("18:00", "You burned the adobo twice.")),
    party,
  }
}

// Each guest's id, by the name of their account.
pub fn Party.guest_ids(self) -> Map<Text, Text> {
  guests = json.decode<GuestList>(@host.get("{@path}/guests").body).guests
  Map.of(guests, guest => (guest.name.lower_ascii(), guest.id))
}

pub fn Party.remove(self, account: Str) {
  expect @host.delete("{@path}/guests/{@guest_ids()[account]}").status() == 204
}

pub fn Party.send_name(self, guest_id: Str, name: Str) -> Reply {
  @host.put("{@path}/guests/{guest_id}", json.object().put("name", name).finish())
}

// In the text of wishes, `@ben` stands for Ben's id, in quotes.
pub fn Party.send_wishes(self, wishes: Str) -> Reply {
  var body = Text(wishes)
  for account, id in @guest_ids() { body = body.replace("@{account}", json.quote(id)) }
  @host.put("{@path}/wishes", body)
}

pub fn Party.wish(self, wishes: Str) { expect @send_wishes(wishes).status() == 204 }

pub fn Party.wishes(self) -> Text {
  var body = @host.get("{@path}/wishes").body
  for account, id in @guest_ids() { body = body.replace(json.quote(id), "@{account}") }
  body
}

// The last cue card's last note.
pub const reminder = "When the party is over, finish the debut to open the keepsake."

pub fn Party.cards(self) -> List<CueCard> {
  json.decode<CueCards>(@host.get("{@path}/cue-cards").body).cards
}

pub fn Party.schedule(self) -> Text {
  @cards().map(card => "{card.name} {card.clock.trim_suffix(" PM")}").join(", ")
}

// The body of a swap. A name that's no guest's account is sent as it is.
pub fn Party.swap_of(self, accounts: [Text]) -> Text {
  ids = @guest_ids()
  json.object().put("guests", accounts.map(account => ids.get(account) else account)).finish()
}

pub fn Party.send_swap(self, accounts: [Text]) -> Reply {
  @host.post("{@path}/swap", @swap_of(accounts))
}

pub fn Party.swap(self, one: Str, other: Str) { expect @send_swap([one, other]).status() == 204 }

// Five Roses, of whom Lolo is to open, and Kuya and then Papa to close. They arrive at 6:30, but
// the one who's `late` comes at 7:30, and the one who's `silent` never submits.
pub fn new_roses(late: Str = "", silent: Str = "") -> Party {
  party = new_minute_party()
  for account in ["papa", "kuya", "ben", "carlo", "lolo"] {
    _ = if account == silent {
      party.invite(account, "Roses")
    } else {
      party.confirm(account, "Roses", submission(if account == late { "19:30" } else { "18:30" }))
    }
  }

  party.wish(`{"segments":[{"name":"Roses","first":[@lolo],"last":[@kuya,@papa]}]}`)
  party
}

// The Candles are Ana and Cora, who both arrive at 6:30 and say "Hello.". It has closed.
pub fn new_candles() -> Party {
  party = new_minute_party(spare_count: 2)
  for account in ["ana", "cora"] {
    _ = party.confirm(account, "Candles", submission("18:30", "Hello."))
  }

  party.close()
  party
}
