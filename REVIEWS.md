# Reviews

## 2027-01-09, at 89abdc6

One bug was found. No way was found to read a tribute early, lose one, or break a program's rules.

### Bug: "Happy eighteenth birthday" in Filipino is taken for a shared story
**Input.** The party starts at 7:00 PM, the celebrant is "Maria Clara", and the one segment is Candles, of speeches, with `seconds_each` 45. The host closes it with these three guests.

| Guest | Arrives | Speech |
|-|-|-|
| Ana | 6:30 | Maligayang ika-labingwalong kaarawan, Maria! I taught you to swim. |
| Cora | 6:30 | Maligayang ika-labingwalong kaarawan, Maria! Your lumpia is terrible. |
| Dina | 8:30 | Hello. |

**The right answer.** Ana and Cora speak at 7:00 and 7:01, and their notices have `similar_speeches` 0. They share only a birthday greeting and the celebrant's name, and NOTES.md says that neither is telling, in English or Filipino. The program gives that answer for "Happy eighteenth birthday, Maria!", and for "ikalabingwalong" without the hyphen.

**What it did.** Both notices have `similar_speeches` 1 and `sentences` [1], with the advice to reword. To keep the two apart, Cora is at 7:00, Dina at 8:30 and Ana at 8:31. Without Dina, the second cue card warns of an echo.

The spelling "Maligayang ika-labing walong kaarawan!" is flagged too. So is this pair, which has only greetings and wishes: "Maligayang ika-18 kaarawan! Mag-ingat ka. Mag-enjoy ka!" and "Ika-18 mo na! Mag-debut ka na, at mag-ingat."

### For the owner to decide
Each of these was seen, and follows README.md or NOTES.md, but could hurt someone.
- **Deleting a finished debut takes the celebrant's keepsake with it.** The host gets 204 even if she has never opened it, and she then gets 404.
- **Postponing can leave an empty program, with no warning.** After a move of a week, nobody is confirmed, and closing gives 204 and no turns. The guest list and each guest's own tribute do show `is_confirmed` false.
- **One mistyped arrival holds up everyone after it.** A Rose who sent `18:30:00Z` for 6:30 PM in Manila was put at 2:30 AM, and the Candles after that. After closing, mending it takes a reopening.
- **A swap with a late guest is accepted silently.** Swapping a 7:00 PM turn with a guest who arrives at 11:00 PM gave 204, and a program that begins at 11:00. This is the first open question in NOTES.md. The second, 409 `placed_by_wishes`, also happens as it's described there.
- **A swap that's sent twice undoes itself,** with 204 both times, so a retry on a poor connection loses it. With an `Idempotency-Key` header it's made just once, but README.md doesn't mention that header.
- **A song can be played twice if its artist comes first.** Two dancers got "Ed Sheeran - Perfect" and "Perfect". And "Ed Sheeran - Perfect" and "Ed Sheeran - Photograph" count as one song.
- **Two speeches that are reworded after closing can be the same,** side by side, with no warning. NOTES.md has this as settled.

### What was tried
All of it was on the built server, over HTTP.
- 500 random debuts of up to 9 guests, with wishes, breaks, late guests and 556 swaps, against a separate model. The songs, notices' counts, times, cue cards' notes and swaps' statuses all agreed. In the 495 that were small enough to try every order, closing found the best.
- 162 debuts of 18 to 200 speakers, each built from an order with no echo and no wait. Closing left no echo in any. With tight arrivals it often ended later than it had to, by 6.5 minutes at most.
- The largest debut, with seven kinds of costly speech. Closing took at most 0.51 s.
- Odd titles, names, speeches, times and JSON, and the edges of the limits on arrivals, speeches and rewording.
- A debut's reads and the host's writes as the celebrant, a guest, a stranger and nobody, and writes after the finish.
- Twelve guests submitting across the deadline, 200 racing swaps, and a kill and restart with a deadline passing in between.
- A data folder from the first finished build (1bb38d1), with a program whose titles became one song, a debut left short of spares, and one that ends by the clock.

Filling the server through open sign-up, which README.md warns of, and setting the clock back weren't tried.

## 2027-01-09, at a6c238b

This review looked where the one above didn't. It found one bug, which is close kin to that one's. That one isn't fixed yet.

### Bug: everyday Filipino words are taken for a shared story
**Input.** The debut is the one above, with Ana and Cora arriving at 6:30, and Dina, who says "Hello.", at 8:30. Ana says "X I taught you to swim." and Cora says "X Your lumpia is terrible.", where X is any line of the first column. None has a hyphen or a birthday greeting.

| X is flagged | The same thing, which isn't |
|-|-|
| Magandang hapon po sa inyong lahat. | Good afternoon to all of you. |
| Sana'y ika'y maging masaya. ("May you be happy.") | Sana ay ikaw ay maging masaya. |
| Salamat sa inyo at sa kanila. | Thanks to you and to them. |

**The right answer.** Ana and Cora speak at 7:00 and 7:01, with `similar_speeches` 0, as they do for the second column. NOTES.md says that common Filipino words aren't telling, and these lines have only those: "you", "them", "afternoon", and everyday contractions of words that the program does take as common.

**What it did.** Ana's notice has `similar_speeches` 1. To keep the two apart, Cora is at 7:00, Dina at 8:30 and Ana at 8:31.

"Magandang umaga po sa inyong lahat." ("Good morning to you all") and "Nawa'y ika'y pagpalain ng Diyos." ("May God bless you") are flagged too, in both notices.

### For the owner to decide
Each of these was seen, and breaks no rule in README.md or NOTES.md, but could hurt someone.
- **A guest can't tell the real debut from a stranger's copy.** Anyone can invite any account, and no reply names the host. A stranger who knew the celebrant's name, the times and the segments made a debut that differed in Ana's `GET /debuts` only by its id. She submitted to it, and he moved its start and read her speech in the keepsake of his second account, before the real party. At the real debut she was still unconfirmed.
- **Correcting a guest's name deletes their speech.** The only way from "Anna" to "Ana" is to remove her and invite her again. The host gets 204 with no warning, and her tribute is then 404.
- **A dancer who sends just a new arrival time loses their speech and songs.** `PUT …/tribute` with only `arrives_at` gives 204, and stores both as empty. Sending back what `GET` returned gets 400, for its `is_confirmed`.
- **Reopening can trade two dancers' songs, though neither changed their list.** Ben and Carlo both chose only "Tadhana", and Ben got it. The host reopened so that Ben could arrive at 7:01. Carlo then got it, Ben got a spare, and nothing pointed that out.
- **Two speeches that are the same word for word can get no notice,** if they have only common words. Two copies of a 52-word stock tribute ("I remember the day you were a little baby, and now you are a beautiful young lady…") both had `similar_speeches` 0.
- **A full server also stops a host from closing by hand,** and README.md only warns of joining and submitting. With `STET_MEMORY` at 256 MiB, 20 accounts filled it in 8 seconds. Closing 54 speeches of 300 words then got 507, even after a restart. Closing at the deadline, swapping, finishing and a small keepsake still worked.
- **A deleted debut's speeches stay readable in the data folder** for a time, which the store's manual puts at up to a day.

### What was tried
All of it was on the built server, over HTTP.
- 21,000 random steps in 300 debuts, against a separate model: inviting, removing, submitting, withdrawing, rewording, closing, moving and reopening, with 32 kills. Every status, speech, notice's count and turn's length agreed.
- Twelve debuts of 200 dancers, closed by hand, nine of them at once, and then all by one deadline, while six callers kept writing. Nothing was refused, and no other write waited over 0.6 s. The songs were as good as a separate solver's, and ten kills around a deadline each left a whole program.
- A second server on the same data, a data folder behind a link, and a journal that was cut short, changed or removed. Each time the server served the right data, refused to start, or logged that it had dropped a torn end. When the folder was replaced by a copy while in use, one more write got 204 and wasn't in the copy, and then writes got 503.
- Lookalike account names, wrong passwords, logging out, one `Idempotency-Key` from two guests, unknown fields and methods, paging through 50 debuts, and the limits on debuts and on setting times.
- About 100 pairs of speeches and titles, with stock phrases, odd apostrophes, invisible characters and other scripts.

Setting the clock back and a full disk weren't tried.
