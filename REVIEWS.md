# Reviews

## 2027-01-09, at 89abdc6

One bug was found. No way was found to read a tribute early, lose one, or break a program's rules.

### Bug: "Happy eighteenth birthday" in Filipino is taken for a shared story
**Input.** The party starts at 7:00 PM, the celebrant is "Maria Clara", and the one segment is Candles, of speeches, with `seconds_each` 45. The host closes it with these three guests.

| Guest | Arrives | Speech |
|-|-|-|
| Ana | 6:30 | Maligayang ika-labingwalong kaarawan, Maria! I taught you to swim. |
| Cora | 6:30 | Maligayang ika-labingwalong kaarawan, Maria! Your lumpia is terrible. |
| Dina | 8:30 | Hello. |

**The right answer.** Ana and Cora speak at 7:00 and 7:01, and their notices have `similar_speeches` 0. They share only a birthday greeting and the celebrant's name, and NOTES.md says that neither is telling, in English or Filipino. The program gives that answer for "Happy eighteenth birthday, Maria!", and for "ikalabingwalong" without the hyphen.

**What it did.** Both notices have `similar_speeches` 1 and `sentences` [1], with the advice to reword. To keep the two apart, Cora is at 7:00, Dina at 8:30 and Ana at 8:31. Without Dina, the second cue card warns of an echo.

The spelling "Maligayang ika-labing walong kaarawan!" is flagged too. So is this pair, which has only greetings and wishes: "Maligayang ika-18 kaarawan! Mag-ingat ka. Mag-enjoy ka!" and "Ika-18 mo na! Mag-debut ka na, at mag-ingat."

### For the owner to decide
Each of these was seen, and follows README.md or NOTES.md, but could hurt someone.
- **Deleting a finished debut takes the celebrant's keepsake with it.** The host gets 204 even if she has never opened it, and she then gets 404.
- **Postponing can leave an empty program, with no warning.** After a move of a week, nobody is confirmed, and closing gives 204 and no turns. The guest list and each guest's own tribute do show `is_confirmed` false.
- **One mistyped arrival holds up everyone after it.** A Rose who sent `18:30:00Z` for 6:30 PM in Manila was put at 2:30 AM, and the Candles after that. After closing, mending it takes a reopening.
- **A swap with a late guest is accepted silently.** Swapping a 7:00 PM turn with a guest who arrives at 11:00 PM gave 204, and a program that begins at 11:00. This is the first open question in NOTES.md. The second, 409 `placed_by_wishes`, also happens as it's described there.
- **A swap that's sent twice undoes itself,** with 204 both times, so a retry on a poor connection loses it. With an `Idempotency-Key` header it's made just once, but README.md doesn't mention that header.
- **A song can be played twice if its artist comes first.** Two dancers got "Ed Sheeran - Perfect" and "Perfect". And "Ed Sheeran - Perfect" and "Ed Sheeran - Photograph" count as one song.
- **Two speeches that are reworded after closing can be the same,** side by side, with no warning. NOTES.md has this as settled.

### What was tried
All of it was on the built server, over HTTP.
- 500 random debuts of up to 9 guests, with wishes, breaks, late guests and 556 swaps, against a separate model. The songs, notices' counts, times, cue cards' notes and swaps' statuses all agreed. In the 495 that were small enough to try every order, closing found the best.
- 162 debuts of 18 to 200 speakers, each built from an order with no echo and no wait. Closing left no echo in any. With tight arrivals it often ended later than it had to, by 6.5 minutes at most.
- The largest debut, with seven kinds of costly speech. Closing took at most 0.51 s.
- Odd titles, names, speeches, times and JSON, and the edges of the limits on arrivals, speeches and rewording.
- A debut's reads and the host's writes as the celebrant, a guest, a stranger and nobody, and writes after the finish.
- Twelve guests submitting across the deadline, 200 racing swaps, and a kill and restart with a deadline passing in between.
- A data folder from the first finished build (1bb38d1), with a program whose titles became one song, a debut left short of spares, and one that ends by the clock.

Filling the server through open sign-up, which README.md warns of, and setting the clock back weren't tried.
