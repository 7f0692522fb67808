import json
import tasks
import server/scenarios { day, power_loss, start, wait }
import ./scenes { in_any_order, new_party, new_roses, refusal, sign_up, submission, with_server }

with scenarios

test "the wishes are empty at first, are read back in the same form, and are replaced whole" {
  with_server(() => {
    party = new_party()
    _ = (party.invite("ben", "Roses"), party.invite("ana", "Candles"))
    expect party.wishes() == `{"segments":[],"first_pick":[]}`

    party.wish(
      `{"segments":[{"name":"candles","last":[@ana],"break_before":{"name":"Dinner","minutes":240}},`
        + `{"name":"Roses","first":[@ben]}],"first_pick":[@ben]}`
    )
    power_loss()
    start([])
    expect party.wishes()
      == `{"segments":[{"name":"Candles","first":[],"last":[@ana],`
        + `"break_before":{"name":"Dinner","minutes":240}},`
        + `{"name":"Roses","first":[@ben],"last":[]}],"first_pick":[@ben]}`

    party.wish("\{}")
    expect party.wishes() == `{"segments":[],"first_pick":[]}`
  })
}

fn roses_with(fields: Str) -> Text { `{"segments":[{"name":"Roses",` + fields + "}]}" }

fn break_of(name: Str, minutes: Str) -> Text {
  roses_with(`"break_before":{"name":"` + name + `","minutes":` + minutes + "}")
}

test "wishes that make no sense are refused with the reason, and change nothing" {
  cases: List<(Text, Text)> = [
    (`{"segments":[{"name":"Blue Bills"}]}`, "isn't in this debut"),
    (`{"segments":[{"name":"Roses"},{"name":"ROSES"}]}`, "segment twice"),
    (roses_with(`"first":["nobody"]`), "isn't on the guest list"),
    (`{"first_pick":["nobody"]}`, "isn't on the guest list"),
    (roses_with(`"last":[@ana]`), "their own segment"),
    (roses_with(`"first":[@papa],"last":[@papa]`), "placed twice"),
    (roses_with(`"first":[@papa,@ben,@papa]`), "placed twice"),
    (roses_with(`"last":[@papa,@papa]`), "placed twice"),
    (`{"first_pick":[@ana]}`, "Only dancers"),
    (`{"first_pick":[@papa,@ben,@papa]}`, "first_pick twice"),
    (break_of("Dinner", "0"), "whole number from 1 to 240"),
    (break_of("Dinner", "241"), "whole number from 1 to 240"),
    (break_of("Dinner", "1.5"), "whole number"),
    (break_of("Dinner", `"45"`), "whole number"),
    (break_of(" ", "45"), "1 to 120 characters"),
    (break_of("ñ".repeat(121), "45"), "1 to 120 characters"),
  ]
  with_server(() => {
    party = new_roses()
    _ = party.invite("ana", "Candles")
    saved = party.wishes()
    for (body, reason) in cases {
      reply = party.send_wishes(body)
      expect reply.status() == 400 and reply.text_at("message").contains(reason)
      expect party.wishes() == saved
    }

    party.wish(break_of("ñ".repeat(120), "1"))
  })
}

test "only the host sees or sets the wishes" {
  with_server(() => {
    party = new_roses()
    (path, saved, stranger) = ("{party.path}/wishes", party.wishes(), sign_up("stranger"))
    for other in [party.invite("ana", "Candles"), party.celebrant] {
      for reply in [other.get(path), other.put(path, "\{}")] {
        expect refusal(reply) == (403, "not_host")
      }
    }

    expect stranger.get(path).status() == 404 and stranger.put(path, "\{}").status() == 404
    expect party.wishes() == saved
  })
}

test "after closing, the wishes can be read but not set, and they outlast a reopening" {
  is_by_deadline = each(false, true)
  with_server(() => {
    party = new_roses()
    saved = party.wishes()
    if is_by_deadline { wait(day * 2) } else { party.close() }
    expect refusal(party.send_wishes("\{}")) == (409, "closed")
    expect party.wishes() == saved

    party.reopen()
    expect party.wishes() == saved
    party.wish("\{}")
  })
}

test "a guest who's removed leaves the wishes for good, but one who withdraws stays" {
  with_server(() => {
    party = new_party()
    _ = (party.invite("ben", "Roses"), party.invite("carlo", "Roses"))
    dan = party.confirm("dan", "Roses", submission("18:30"))
    party.wish(
      `{"segments":[{"name":"Roses","first":[@ben],"last":[@carlo,@dan],`
        + `"break_before":{"name":"Entrance","minutes":5}}],"first_pick":[@carlo,@dan,@ben]}`
    )
    expect dan.delete("{party.path}/tribute").status() == 204
    for account in ["ben", "carlo"] {
      party.remove(account)
      expect party.send_invitation(account, "Roses").status() == 201
    }

    expect party.wishes()
      == `{"segments":[{"name":"Roses","first":[],"last":[@dan],`
        + `"break_before":{"name":"Entrance","minutes":5}}],"first_pick":[@dan]}`
  })
}

test "wishes that race with a guest's removal never name that guest afterward" {
  with_server(() => {
    party = new_party()
    _ = party.invite("ben", "Roses")
    ben_id = party.host.get("{party.path}/guests").text_at("guests.0.id")
    body = json.object().put("first_pick", [ben_id]).finish()
    statuses = in_any_order(
      () => tasks.all(
        () => party.host.put("{party.path}/wishes", body).status(),
        () => party.host.delete("{party.path}/guests/{ben_id}").status(),
      )
    )

    expect statuses is (204 | 400, 204) and party.wishes() == `{"segments":[],"first_pick":[]}`
  })
}
