# Eighteen Surprise Speeches

An HTTP service that keeps guests' tributes for a Filipino debut secret, and arranges them into a program.

Guests privately submit a speech, ranked songs and an arrival time. At closing, each dancer gets a different song, speeches that share a distinctive phrase are placed apart, writers get overlap notices, and the host gets cue cards. The celebrant reads everything once the party is over. NOTES.md has the decisions that the spec left open.

## Running it

    stet build && tmp/main

It listens on `HOST` (127.0.0.1) and `PORT` (8080), and keeps its data in the folder `DATA` (data), unencrypted. So the celebrant shouldn't be the one who runs it.

This plans a small debut, from start to finish. Change the dates if they've passed.

```sh
join() { curl -s 127.0.0.1:8080/join --json "{\"name\":\"$1\",\"password\":\"a long password\"}" | sed 's/.*"token":"\([^"]*\)".*/\1/'; }
as() { curl -s -w '\n' -H "Authorization: Bearer $1" -X "$2" "127.0.0.1:8080$3" ${4:+--json "$4"}; }
TITA=$(join tita) MARIA=$(join maria) BEN=$(join ben) ANA=$(join ana)

D=/debuts/$(as $TITA POST /debuts '{"celebrant":"maria", "celebrant_name":"Maria Clara",
  "closes_at":"2030-03-01T12:00:00+08:00", "starts_at":"2030-03-09T19:00:00+08:00",
  "segments":[{"name":"18 Roses","kind":"dance","seconds_each":90}, {"name":"18 Candles","kind":"speech"}]}' | cut -d'"' -f4)
as $TITA PUT $D/spare-songs '{"songs":[{"title":"The Blue Danube"}]}'
as $TITA POST $D/guests '{"account":"ben", "name":"Kuya Ben", "segment":"18 Roses"}'
as $TITA POST $D/guests '{"account":"ana", "name":"Ninang Ana", "segment":"18 Candles"}'

as $BEN PUT $D/tribute '{"arrives_at":"2030-03-09T18:30:00+08:00", "speech":"We got lost in Baguio!",
  "songs":[{"title":"Tadhana","artist":"Up Dharma Down"}, {"title":"Perfect"}]}'
as $ANA PUT $D/tribute '{"arrives_at":"2030-03-09T19:10:00+08:00",
  "speech":"Happy birthday, anak. At six, you got lost in Baguio."}'

as $TITA POST $D/close
as $ANA GET $D/notice       # her sentence 2 overlaps with one other speech
as $TITA GET $D/cue-cards
as $MARIA GET $D/keepsake   # 403, until the party is over
```

## Routes
`POST /join` and `POST /login` take a `name` and a `password`, and return the bearer `token` that the others need. `POST /logout` ends it. Times are RFC 3339. A refusal is `{"error": code, "message": …}`, and a debut that you have no part in is 404.

| Route | Who | What it does |
|-|-|-|
| `POST /debuts` | anyone | Plans a debut, as its host. `utc_offset_minutes` (480) sets the cue cards' clock |
| `GET /debuts` | anyone | Lists your debuts. Pass `limit`, and the reply's `next` as `from` |
| `GET /debuts/:id` | its people | Its times, segments and `stage`, and your part in it |
| `DELETE /debuts/:id` | host | Deletes it, with its tributes |
| `PUT …/times` | host | Sets `closes_at` and `starts_at`, and reopens it if it had closed |
| `GET`, `PUT …/spare-songs` | host | The songs for dancers whose choices are all taken. List one for each dancer before inviting them |
| `GET`, `POST …/guests` | host | Shows who has confirmed and when they arrive, or invites an account |
| `DELETE …/guests/:guest_id` | host | Removes a guest, with their tribute |
| `GET`, `PUT`, `DELETE …/tribute` | guest | Your own tribute. Submitting it confirms you, and deleting it withdraws you |
| `POST …/close` | host | Closes it now. Otherwise it closes by itself at `closes_at` |
| `GET …/notice` | guest | Which of your sentences overlap with another speech |
| `PUT …/tribute/speech` | guest | Rewords your `speech`, even after closing |
| `GET …/program` | its people | The host sees every turn, and a guest their own. After the party, everyone sees them all |
| `GET …/cue-cards` | host | A card for each turn, with what to say and who is next |
| `GET …/keepsake` | celebrant | Every speech and song, once the last turn has ended |

## How sure it is
**Proved**
- The code that fetches a tribute for a caller gives the celebrant none before the program's end, and gives anyone else only their own. No code can open a stored tribute but three functions in src/access.stet, the store's rules and closing. That the other four give no speech away is only tested, and so is signing in.
- Until the program's end, only the host is given other people's turns. A notice is only given to its owner.
- The program has each participant that it's given exactly once, in their segment, and nobody else. Segments are in order, turns don't overlap, and no turn begins before the party does or before its guest arrives.
- Every dancer has a song, and no speaker does.

**Checked as it runs**
- No two dancers get the same song. Closing checks the solver's answer every time, and it's proved that the check can't be skipped.
- Every change is refused if it would leave a program that doesn't have just the confirmed guests, once each, in their segments and after they arrive. So is one that writes another guest's tribute, or edits another host's debut.

**Only tested**
- A notice quotes nobody. What's stored for it is only numbers, and a test compares the replies in two worlds that differ in another guest's words.
- Which titles are the same song, and which speeches are similar. Both are heuristics.
- Dancers get the best songs that they can, and similar speeches are kept apart. Small cases are compared with trying every answer, but the search for an order may miss the best one.
- The celebrant can't see the guest list, cue cards are right, debuts are kept apart, and data survives crashes and races.
- The largest debut closes. That takes about a quarter of a second, and other writes wait for it.
