# Eighteen Surprise Speeches

An HTTP service that keeps guests' tributes for a Filipino debut secret, and arranges them into a program.

Guests privately submit a speech, ranked songs and an arrival time. At closing, each dancer gets a different song, speeches that share a distinctive phrase are placed apart, writers get overlap notices, and the host gets cue cards. The host can say who opens and closes each segment, who picks a song first, and where the breaks go, and can swap two turns even on the night. The celebrant reads everything once the host says that the party is over. Only English and Filipino are supported. NOTES.md has the decisions that the spec left open.

## Running it

    stet build && tmp/main

It listens on `HOST` (127.0.0.1) and `PORT` (8080), and keeps its data in the folder `DATA` (data), unencrypted. So the celebrant shouldn't be the one who runs it.

**Sign-up is open, so a stranger who can reach the service can fill it.** Each account can store over 10 MB, and once the server's memory is full, nobody can join or submit.

**Guests, check a debut's `host` before you submit.** Anyone can plan a debut with the same celebrant's name, times and segments, invite you, and later read your speech. `host` is the name that its host logs in with. Nothing checks who is behind an account, so ask the real host for theirs, and compare it exactly: a stranger can take one that only looks the same, with a letter from another alphabet.

Take a backup before you upgrade, since a build from before swaps refuses the newer data.

This plans a small debut, from start to finish. Change the dates if they've passed.

```sh
join() { curl -s 127.0.0.1:8080/join --json "{\"name\":\"$1\",\"password\":\"a long password\"}" | sed 's/.*"token":"\([^"]*\)".*/\1/'; }
as() { curl -s -w '\n' -H "Authorization: Bearer $1" -X "$2" "127.0.0.1:8080$3" ${4:+--json "$4"}; }
TITA=$(join tita) MARIA=$(join maria) BEN=$(join ben) ANA=$(join ana)

D=/debuts/$(as $TITA POST /debuts '{"celebrant":"maria", "celebrant_name":"Maria Clara",
  "closes_at":"2030-03-01T12:00:00+08:00", "starts_at":"2030-03-09T19:00:00+08:00",
  "segments":[{"name":"18 Roses","kind":"dance","seconds_each":90}, {"name":"18 Candles","kind":"speech"}]}' | cut -d'"' -f4)
as $TITA PUT $D/spare-songs '{"songs":[{"title":"The Blue Danube"}]}'
as $TITA POST $D/guests '{"account":"ben", "name":"Kuya Ben", "segment":"18 Roses"}'
as $TITA POST $D/guests '{"account":"ana", "name":"Ninang Ana", "segment":"18 Candles"}'

as $BEN PUT $D/tribute '{"arrives_at":"2030-03-09T18:30:00+08:00", "speech":"We got lost in Baguio!",
  "songs":[{"title":"Tadhana","artist":"Up Dharma Down"}, {"title":"Perfect"}]}'
as $ANA PUT $D/tribute '{"arrives_at":"2030-03-09T19:10:00+08:00",
  "speech":"Happy birthday, anak. At six, you got lost in Baguio."}'

as $TITA POST $D/close
as $ANA GET $D/notice       # her sentence 2 overlaps with one other speech
as $TITA GET $D/cue-cards
as $MARIA GET $D/keepsake   # 403, until the host has finished the debut
as $TITA POST $D/finish     # 409, until the program's planned end
```

## Routes
`POST /join` and `POST /login` take a `name` and a `password`, and return the bearer `token` that the others need. `POST /logout` ends it. A name can't be an email address. Times are RFC 3339. A refusal is `{"error": code, "message": …}`, and a debut that you have no part in is 404.

| Route | Who | What it does |
|-|-|-|
| `POST /debuts` | anyone | Plans a debut, as its host. `utc_offset_minutes` (480) sets the cue cards' clock |
| `GET /debuts` | anyone | Lists your debuts. Pass `limit`, and the reply's `next` as `from` |
| `GET /debuts/:id` | its people | Its `host`, times, segments and `stage`, and your part in it |
| `DELETE /debuts/:id` | host | Deletes it, with its tributes |
| `PUT …/times` | host | Sets `closes_at` and `starts_at`, and reopens it if it had closed, until it's finished |
| `GET`, `PUT …/spare-songs` | host | The songs for dancers whose choices are all taken. List one for each dancer before inviting them |
| `GET`, `POST …/guests` | host | Shows who has confirmed and when they arrive, or invites an account |
| `PUT …/guests/:guest_id` | host | Corrects a guest's `name`, before or after closing, until the debut is over. Nothing else changes |
| `DELETE …/guests/:guest_id` | host | Removes a guest, with their tribute |
| `GET`, `PUT …/wishes` | host | Who opens and closes each segment, who picks a song first, and the breaks |
| `GET`, `PUT`, `DELETE …/tribute` | guest | Your own tribute. Submitting it confirms you, and deleting it withdraws you. `arrives_at` is always needed. A `speech` or `songs` that's left out keeps what's stored, and `""` or `[]` clears it |
| `POST …/close` | host | Closes it now. Otherwise it closes by itself at `closes_at` |
| `GET …/notice` | guest | Which of your sentences overlap with another speech |
| `PUT …/tribute/speech` | guest | Rewords your `speech`, even after closing |
| `GET …/program` | its people | The host sees every turn, and a guest their own. Once it's finished, everyone sees them all |
| `GET …/cue-cards` | host | A card for each turn, with what to say and who is next. The last one reminds the host to finish |
| `POST …/swap` | host | Has two guests of one segment trade places, until the debut is over |
| `POST …/finish` | host | Says for good that the party is over, once its program's planned end has come. Until then its `stage` stays `under_way` |
| `GET …/keepsake` | celebrant | Every speech and song, once the host has finished the debut |

## The host's wishes
`PUT …/wishes` replaces them all, whenever guests can be invited, and `GET` returns them in the same form. The ids are the guest list's. Any list, and `break_before`, may be left out.

    {"segments": [{"name": "18 Roses", "first": [ids], "last": [ids]},
                  {"name": "18 Candles", "break_before": {"name": "Dinner", "minutes": 45}}],
     "first_pick": [ids]}

- `first` open the segment and `last` close it, in the order listed, even if the party has to wait or similar speeches end up side by side.
- The dancers in `first_pick` choose their songs before everyone else, in the order listed, even if another dancer then needs a spare.
- A break lasts 1 to 240 minutes, and the next turn's cue card names it. It also keeps two similar speeches apart.

A listed guest who isn't confirmed at closing is skipped. NOTES.md has the rest of the rules.

## Swapping two turns
`POST …/swap` takes `{"guests": [id, id]}`, with the guest list's ids, and replies 204. The two trade places, and each keeps their song and their turn's length. The times are set again from the party's start, and the program, the cue cards, their echo warnings and the keepsake follow the new order. Reopening discards the swaps.

- Nobody is called before they arrive, so moving a late guest up makes the party wait for them.
- A guest whom the wishes list in `first` or `last` can't be swapped. That gets 409 `placed_by_wishes`.

NOTES.md has the rest of the rules.

## Songs after a reopening
Closing again gives each dancer the same song, even a spare, if the confirmed dancers, their lists, the spares and `first_pick` are as they were. Arrivals, speeches, places and breaks make no difference.

- **Adding or dropping a dancer can change others' songs,** and so can changing a list, the spares or `first_pick`. If the party moves, a dancer who doesn't confirm the new day is dropped.
- A program that an earlier build stored keeps its songs, but may get others if it's reopened.

## Which titles are one song
For comparing, a title stops at the first dash (-, – or —) with a space on each side, or the first whole word "feat", "ft" or "featuring". That has to be outside brackets, and have a letter or digit somewhere before it. So "Perfect - Acoustic" and "Perfect ft. Beyoncé" are both "Perfect", though each is shown as it was typed. The title has to come first: "Ed Sheeran - Perfect" is taken for a song called "Ed Sheeran". NOTES.md has the rest of the rule.

## Which speeches are similar
Two speeches are similar if they share a few words that aren't common ones. The common words, in English and Filipino, come from lists in src/common_words.stet, and no list is complete. So two guests who share only an everyday phrase that the lists lack may still get notices and be placed apart, and a story that's told in common words alone is missed. NOTES.md has the rule. An upgrade leaves stored notices as they are.

## How sure it is
The gate is `stet prove --thorough`, and then `stet test --thorough --scripts`.

**Proved of the stored data,** for every route and for the job that closes at the deadline (src/valid_state.stet and `State.rules`)
- A stored program has each confirmed guest exactly once, in their segment, and nobody else.
- Segments are in order, turns don't overlap, and no turn begins before the party does or before its guest arrives.
- A turn has at least its segment's time, plus half a second for each word of its speech, even after a rewording.
- Every dancer has a song, which is one of their own or a spare. No speaker has one, and no song is used twice.
- A program keeps the host's wishes, which can't change while it's stored:
  - The `first` guests open their segment and the `last` guests close it, in the order listed.
  - A dancer in `first_pick` loses a song that they prefer only to someone earlier in that list.
  - Each break gets its full time before the next turn.
- Only its host stores or swaps a program. While it's stored, everyone in it keeps their song and their turn's length.
- A debut never ends by the clock alone. Only its host can finish it, and not before its planned end, which is when its last turn is to end.
- A finished debut can't be reopened or edited. Its tributes and program stay as they are, unless the host deletes the whole debut.
- A notice is stored under the guest that it belongs to, and its sentence numbers all fall within that guest's stored speech.
- Only its host changes a debut or its wishes, and its celebrant never changes. Only its guest writes a tribute, and only they or the host remove it.

**Proved of closing** (src/closing.stet)
- Whatever the guests have submitted and the host has wished, closing makes a program that keeps the rules above, and doesn't crash or run forever. That the songs and the order are good ones is only tested.
- It changes no tribute, and nothing that the host has planned.
- Two programs give each dancer the same song if they're made from the same dancers, lists, spares and `first_pick`, whatever else differs (src/program.stet). That this holds from one stored closing to the next, across a reopening, is only tested.

**Proved of a submission** (src/tribute_routes.stet)
- If it succeeds, what was sent is stored, and a speech or a list of songs that was left out is as it was. So a new arrival time alone changes neither.
- It changes nobody else's tribute, and one that's refused changes none.

**Proved of correcting a name** (src/guest_routes.stet)
- It succeeds just if the caller is the host, the id is a guest's and the debut isn't over. That guest then has the new name, and the debut's other guests, times, spares and wishes are as they were.
- It changes no tribute, program or notice, and one that's refused changes nothing.

**Proved of a swap** (src/swap_routes.stet)
- If it succeeds, the caller is the host, the two named guests have traded places, and everyone else has kept theirs. All that's proved of the stored data above still holds.
- It changes no tribute or notice, and one that's refused changes nothing.

**Proved of what people are shown** (src/access.stet and src/privacy.stet). Here the party is over once the host has finished the debut and its planned end has come. A program that was stored before hosts could finish needs only the second.
- A debut opens to just its host, its celebrant and its guests.
- Until the party is over, the celebrant is refused the guest list, the wishes, the tribute, the notice, the program, the cue cards and the keepsake. She can read no tribute until every turn's time has passed.
- None of those seven replies, or their refusals, depends on a guest's stored speech or list of songs, except to that guest, and to the celebrant after the party. What closing has already made of them does show, as is said below.
- The host gets the wishes, and nobody else does. For anyone else, neither those replies nor the debut's details depend on the stored wishes.
- Only the celebrant gets the keepsake, and she isn't refused it after the party. It has each turn's name and song, with that guest's own speech.
- A notice has its writer's stored count and sentence numbers, one of two fixed texts, and nothing else.
- Until the party is over, only the host is given other people's turns.
- No code can open a stored speech, list of songs, program or notice but three functions in src/access.stet, the store's rules and closing.

**Where the proofs stop**
- They start from an empty store, so rows that an earlier build saved aren't covered. They trust the store's own code, and don't cover running out of time or memory.
- Only closing is proved never to crash. For any other request, such as the keepsake or a swap, the proofs hold of the answer if there is one. That it doesn't end in a 500 is only tested.
- They take as given which titles are the same song, what a word and a sentence are, and which segments are dances. A speech of a billion words is left out.
- They trust signing in and the clock. The proofs about replies are about the functions that make them, so they also trust each route to pass on the right caller. They don't cover a write's reply, or how long a reply takes.
- Arrival times aren't kept secret as speeches are, and the host sees them. That guests are refused the guest list, which has those times, is only tested.
- Closing is meant to reveal a little: the chosen song, a turn's length, the order and the overlaps. That it reveals no more is only tested. A turn's time or song may hint at the wishes, and by swapping turns a host can learn which speeches are similar.

**Checked as it runs**
- A host has at most 50 debuts.
- The proved rules about who may write, about spare songs, about changing the wishes, about keeping songs and lengths, about finishing and about a debut that's over are also checked at every change. So is the program of any debut that the change touches, apart from the order of its segments, the length of its turns and whether it keeps the wishes. That covers older rows too, except where two of their titles have since become one song: a program's songs are only compared as it's first stored, and a debut that's left short of spares may stay as short as it is, though it can't close.

**Only tested**
- Signing in, that whoever can join can be invited, that valid requests are accepted and saved as they were sent, that the deadline starts a closing, and that every writer then gets a notice.
- That every reply that describes a debut has its host's name, and that the guest list, the program and the cue cards show a corrected name, in the same order as before.
- That bad wishes are refused, that a removed guest leaves the wishes, that notices don't depend on them, and that no turn waits longer than its breaks and its guest need.
- That a valid swap is accepted, that two guests of different segments and the like get the right refusal, and that a swap leaves no needless wait. Its times and echo warnings are compared with a plain model on small programs.
- That a break keeps similar speeches apart, in the order's aims and on the cue cards.
- That deleting a debut, or removing a guest, deletes the tributes too.
- That the host can finish once the planned end has come, and that none of their other requests finishes a debut.
- Debuts as an earlier build stored them, on rows that the tests make. The upgrade of a real data folder was tried by hand.
- That a write's reply gives no speech away. Tests compare every route in two worlds, before and after the party.
- Which titles are the same song, and which speeches are similar. Both are heuristics. Notices are compared with a plain model on generated speeches, and don't change with the words that only other guests used. Everyday Filipino words are tried in each of their forms, and in generated greetings.
- Dancers get the best songs that they can, and similar speeches are kept apart. On small cases, with wishes and without, the songs and the order's aims are compared with trying every answer. The search for an order may miss the best one.
- The program and the cue cards show what's stored, debuts are kept apart on every route, and data survives crashes and races.
- The largest debut closes, with no wishes or the longest. That takes 0.2 to 0.7 s, depending on the machine, and other writes wait for it. A swap in it takes under 10 ms, and correcting a name about 30 ms. Speeches that were made up to be costly took 0.4 to 0.6 s and 160 MB by hand, and a closing may use 1 s and 256 MiB.
- The largest keepsake is sent whole, in about 15 ms. The gate tries it on a simulated clock. The real run takes four minutes, so run it by hand:

      stet build && PROGRAM=$PWD/tmp/main DATA=$(mktemp -d) PORT=8099 URL=http://127.0.0.1:8099 stet run slow/keepsake.stet
