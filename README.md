# Eighteen Surprise Speeches

A debut is a Filipino girl's eighteenth birthday party. Chosen guests take turns to honor her, in segments such as the 18 Roses, who dance with her, and the 18 Candles, who give speeches. This HTTP service keeps their tributes secret from her, and arranges them into a program.

- **The host** plans the debut, invites the guests and lists a spare song for each dancer. At *closing*, by hand or at a deadline, the service makes the program and the host's cue cards. After the party, the host *finishes* the debut.
- **A guest** privately submits a *tribute*, with an arrival time and a speech, or for a dancer, ranked songs. Closing gives each dancer a different song, tries to keep similar speeches apart, and tells each writer which of their sentences overlap with another's.
- **The celebrant** can read no tribute until the debut is finished. She then gets the *keepsake*, which has every speech and song.

NOTES.md has the detailed rules and the limits.

## Running it

    stet build && tmp/main

It listens on `HOST` (127.0.0.1) and `PORT` (8080), and keeps its data in the folder `DATA` (data). With a new data folder, paste this into another terminal. It holds a tiny debut, and takes under a minute.

```sh
join() { curl -s 127.0.0.1:8080/join --json "{\"name\":\"$1\",\"password\":\"a long password\"}" | sed 's/.*"token":"\([^"]*\)".*/\1/'; }
as() { curl -s -H "Authorization: Bearer $1" -X "$2" "127.0.0.1:8080$3" --json "$4" | grep .; }
TITA=$(join tita) MARIA=$(join maria) BEN=$(join ben) ANA=$(join ana)
SOON=$(($(date +%s) + 15))
START=$(date -u -d @$SOON +%FT%TZ 2>/dev/null || date -u -r $SOON +%FT%TZ)

D=/debuts/$(as $TITA POST /debuts '{"celebrant":"maria", "celebrant_name":"Maria Clara",
  "closes_at":"'$START'", "starts_at":"'$START'", "segments":[
  {"name":"18 Roses", "kind":"dance", "seconds_each":1},
  {"name":"18 Candles", "kind":"speech", "seconds_each":1}]}' | cut -d'"' -f4)
as $TITA PUT $D/spare-songs '{"songs":[{"title":"The Blue Danube"}]}'
as $TITA POST $D/guests '{"account":"ben", "name":"Kuya Ben", "segment":"18 Roses"}' >/dev/null
as $TITA POST $D/guests '{"account":"ana", "name":"Ninang Ana", "segment":"18 Candles"}' >/dev/null

as $BEN PUT $D/tribute '{"arrives_at":"'$START'", "speech":"We got lost in Baguio!",
  "songs":[{"title":"Tadhana", "artist":"Up Dharma Down"}, {"title":"Perfect"}]}'
as $ANA PUT $D/tribute '{"arrives_at":"'$START'",
  "speech":"Happy birthday, anak. At six, you got lost in Baguio."}'

as $TITA POST $D/close
as $ANA GET $D/notice
as $TITA GET $D/cue-cards | grep -o '"say":"[^"]*"'
as $MARIA GET $D/keepsake

sleep 48
as $TITA POST $D/finish
as $MARIA GET $D/keepsake
```

It prints Ana's notice, what the host is to say, and a refusal for Maria. Once the party has ended, it prints her keepsake.

```text
{"similar_speeches":1,"sentences":[2],"advice":"These sentences of your speech share a phrase with another guest's. You may reword them before the party."}
"say":"To open the 18 Roses, please welcome Kuya Ben, dancing with Maria Clara to “Tadhana” by Up Dharma Down."
"say":"To open the 18 Candles, please welcome Ninang Ana, with a few words for Maria Clara."
{"error":"surprise","message":"It's a surprise until the host opens the keepsake, after the party."}
{"tributes":[{"segment":"18 Roses","name":"Kuya Ben","song":{"title":"Tadhana","artist":"Up Dharma Down"},"speech":"We got lost in Baguio!"},{"segment":"18 Candles","name":"Ninang Ana","speech":"Happy birthday, anak. At six, you got lost in Baguio."}]}
```

## Routes
`POST /join` and `POST /login` take a `name` and a `password`, and return the bearer `token` that the other routes need. `POST /logout` ends it. Times are in RFC 3339. A refusal is `{"error": code, "message": …}`, and a debut that you have no part in gets 404.

| Route | Who | What it does |
|-|-|-|
| `POST /debuts` | anyone | Plans a debut. `utc_offset_minutes` (480) sets the cue cards' clock |
| `GET /debuts` | anyone | Lists your debuts. Pass `limit`, and the reply's `next` as `from` |
| `GET /debuts/:id` | its people | Shows its `host`, times, segments and `stage`, and your part in it |
| `DELETE /debuts/:id` | host | Deletes it, with its tributes |
| `PUT …/times` | host | Sets `closes_at` and `starts_at`, and reopens it if it had closed |
| `GET`, `PUT …/spare-songs` | host | Shows or sets the spares. List one for each dancer before inviting them |
| `GET`, `POST …/guests` | host | Shows who has confirmed, or invites an account |
| `PUT`, `DELETE …/guests/:guest_id` | host | Corrects a guest's `name`, or removes them with their tribute |
| `GET`, `PUT …/wishes` | host | Shows or replaces the wishes (below) |
| `GET`, `PUT`, `DELETE …/tribute` | guest | Shows, submits or withdraws your tribute. It needs `arrives_at`, and a `speech` or `songs` that's left out keeps what's stored |
| `POST …/close` | host | Closes it now, and not at `closes_at` |
| `GET …/notice` | guest | Shows which of your sentences overlap with another speech |
| `PUT …/tribute/speech` | guest | Rewords your `speech`, even after closing |
| `GET …/program` | its people | Shows the host every turn, and a guest their own. Once it's finished, everyone sees them all |
| `GET …/cue-cards` | host | Shows what to say at each turn, and who is next |
| `POST …/swap` | host | Takes `{"guests": [id, id]}`, and has those two guests of one segment trade places |
| `POST …/finish` | host | Says for good that the party is over, once its last turn's time has passed |
| `GET …/keepsake` | celebrant | Shows every speech and song |

The host's wishes say who opens and closes a segment, where the breaks go, and which dancers choose their songs first. They use the guest list's ids, and any list or break may be left out.

    {"segments": [{"name": "18 Roses", "first": [ids], "last": [ids]},
                  {"name": "18 Candles", "break_before": {"name": "Dinner", "minutes": 45}}],
     "first_pick": [ids]}

## Warnings
**If you run it**
- The data folder isn't encrypted, so the celebrant shouldn't be the one who runs it.
- Sign-up is open, and each account can store over 10 MB, so a stranger can fill the server's memory. Then nobody can join or submit, and closing by hand can also be refused, with 507.
- Take a backup before you upgrade, since a build from before swaps refuses the newer data.

**If you're a guest**
- Check a debut's `host` before you submit. Anyone can copy a debut, invite you and later read your speech. Ask the real host for the name that they log in with, and compare it exactly, since a stranger can take one that only looks the same, with a letter from another alphabet.
- Put a song's title first. "Perfect - Acoustic" counts as "Perfect", so "Ed Sheeran - Perfect" counts as a song called "Ed Sheeran".
- Only English and Filipino are supported, and the lists of common words aren't complete. So an everyday phrase may get you a notice, and a story that's told in common words alone is missed.

**If you're the host**
- After a postponement, a guest whose arrival is over 12 hours from the new start has to send another, or closing leaves them out.
- Reopening discards your swaps. Adding or dropping a dancer can then change others' songs, and so can changing a list, the spares or `first_pick`. A program that an earlier build stored may get other songs anyway.
- Your wishes are kept even if the party has to wait, similar speeches end up side by side, or another dancer needs a spare.
- Nobody is called before they arrive, so swapping a late guest forward makes the party wait. A guest in `first` or `last` can't be swapped.
- A swap that's sent twice undoes itself, unless both have the same `Idempotency-Key` header.
- Deleting a finished debut takes the keepsake, and deleted speeches stay in the data folder for a time.

## What's proved and what's tested
To check it all, run `stet prove --thorough`, and then `stet test --thorough --scripts`.

**These are proved.**
- Every stored program has each confirmed guest exactly once, in their segment, and nobody else. Turns don't overlap, and none begins before the party does or its guest arrives. Each has its segment's time, and half a second for each word of its speech.
- Every dancer has one of their own songs or a spare, and no song is used twice.
- Every program keeps the host's wishes.
- Closing makes such a program whatever the guests have submitted, and doesn't crash or run forever. Two programs that are made from the same dancers, lists, spares and `first_pick` give each dancer the same song.
- Only its guest writes a tribute, and a submission keeps the parts that it leaves out. Closing, swapping and correcting a name change no tribute.
- Only the host changes, swaps or finishes a debut. A swap trades just its two guests' places, and everyone keeps their song and their turn's length. A finished debut can only be deleted.
- The celebrant can read no tribute until the host has finished the debut and every turn's time has passed. Then she alone gets the keepsake, with each guest's own speech.
- The guest list, the wishes, the tribute, the notice, the program and the cue cards reveal a stored speech or list of songs only to its writer, except for what closing has made of it. A notice has only numbers and one of two fixed texts.
- Only the host is shown the wishes, or other people's turns before the debut is finished.

The proofs start from an empty store, so they don't cover data from an earlier build. They trust the store, signing in, the clock, and each route to pass on the right caller. They take as given what a word and a sentence are, which titles are one song and which segments are dances. They leave out how long a reply takes and running out of time or memory. Most rules about stored data, and the limit of 50 debuts, are also checked at every change.

**These are only tested.**
- Signing in works, valid requests are accepted and bad ones refused, and the deadline starts a closing. No request that the tests try ends in a 500, and data survives crashes and races.
- The right titles count as one song, and the right speeches as similar. Both are heuristics.
- Dancers get the best songs that they can, and keep them across a reopening. Similar speeches are kept apart, though the search may miss the best order, and no turn waits longer than its breaks and its guest need.
- The program and the cue cards show what's stored, every debut names its host, and deleting a debut or a guest deletes their tributes.
- A write's reply gives no speech away, and guests are refused the guest list, where the host sees arrival times.
- Closing reveals only the songs, the turns' lengths, the order and the overlaps. Those may hint at the wishes, and by swapping turns a host can learn which speeches are similar.
- Data from earlier builds still works, on rows that the tests make.
- The largest debut closes, in 0.2 to 0.7 s, and other writes wait for it. Its keepsake is sent whole.
