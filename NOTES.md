# Notes

## Open questions
- **Should sign-up refuse a name that looks like another account's?** A stranger can join as "tita" with a Cyrillic "і", and a guest who reads `host` by eye won't see the difference. Today any name that differs by more than its case is allowed, and README.md warns of it.

## What must always hold
1. The celebrant can't read any tribute until the host has finished the debut and its last turn's time has passed. A program that was stored before hosts could finish needs only the second.
2. An overlap notice never quotes another guest's words.
3. Every confirmed participant appears exactly once, in their segment.
4. Every dancer has a song, which is their own or a spare, and no song is used twice.
5. Nobody is scheduled before they arrive, or during someone else's turn, and a turn is long enough for its speech.
6. Only its writer can write a tribute, and no other guest can read it.
7. Closing always makes a program, whatever the guests have submitted.
8. Only the host can finish a debut. One that's over can only be deleted, and until then its tributes and program stay as they are.
9. Every program keeps the host's wishes: who opens and closes each segment, who picks first, and each break in full.
10. Whatever the wishes, closing makes a program that keeps rules 3 to 5.
11. Only the host can see or change the wishes.
12. A swap changes nobody's song, tribute or length of turn, and everyone else keeps their place in the order.
13. Only the host can swap.
14. Changing an arrival time or correcting a name never loses or alters a speech or a list of songs.
15. A guest's delay never changes anyone's song.

## Other rules
The owner has settled these:
- No route shows the host a speech, and cue cards have only names, times and songs.
- The host is trusted to name the right account as the celebrant, to give the real start, and not to fish for phrases by taking a guest's seat and reopening.
- Notices come at every closing, and outlast a reopening. One gives the numbers of the writer's own sentences, and neither quotes the shared phrase nor names anyone.
- A story that most guests tell is taken for the party's theme, so its tellers aren't warned, and may be side by side.
- A speech that's reworded after closing isn't compared again, so it may echo its neighbor with no warning.
- A dancer whose songs all go to others gets a spare. The host has to list as many different spares as there are dancers.
- Two recordings of one title are the same song, whoever the artist is, and so are two unrelated songs with one title. A title with its subtitle in brackets is another song than the same words without them.
- An upgrade doesn't remake a stored program whose songs now count as one, since guests have been told their songs. Both are played, as the one exception to rule 4, unless the host reopens the debut.
- A break keeps two similar speeches apart. None of the order's aims counts a pair with a break between them, and no cue card warns of one, even in a program that an earlier build stored. Their writers still get notices.
- A swapped turn waits for a guest who hasn't arrived, which delays those after it. A guest whom the wishes list in `first` or `last` can't be swapped.
- Only English and Filipino are supported.
- A guest is in just one segment. A dancer may add a speech to their dance.
- Anyone may sign up, 600 an hour from one address.

The rest:
- An account's name can't be an email address, or have an @ after its first character, since nothing checks whose address it is.
- The celebrant and each guest need an account before the host names them. The host may be a guest, but the celebrant can be neither. She and the segments can't be changed later.
- A guest is confirmed while they have a tribute whose arrival is within 12 hours of the start. If the party moves further than that from their arrival, they keep their text but have to submit a new time. Otherwise their old time stands, even if it's now on another day. The unconfirmed are left out of the program.
- In a first submission, or the first after a withdrawal, a `speech` or `songs` that's left out is empty. A null for either gets 400.
- A segment needn't have exactly 18 guests. A speaker needs a speech and can't choose songs. A dancer may choose none, and gets a spare.
- In finding where a title stops (README.md), accents are ignored, any kind of space counts, and so do lookalikes of "-" such as the minus sign. A word ends at anything but a letter or digit. A bracket that's never closed doesn't count as one.
- What's left of a title is compared without case, accents, spaces, punctuation or notes in brackets that no word follows, and "&" is "and". A title with no letters or digits is compared by its symbols.
- The dancers in `first_pick` choose first, in the order listed. Each gets their highest-ranked song that no earlier one has taken, even if another dancer then needs a spare. One with no such song gets a spare, which is chosen with everyone else's, so it costs nobody a song of their own.
- Of the other dancers, as many as possible get a song of their own, and the sum of those songs' ranks is as low as it can be. A song keeps its rank though one above it was picked first. Submitting early gives no advantage.
- Where several playlists are equally good, the order in which the dancers' accounts were made decides. So a dancer who's removed and invited again with the same list changes no song.
- Two speeches are similar if they share three telling words with only common ones between them, or four words in a row within a sentence, of which two are telling. A telling word is any but the common English and Filipino ones, greetings for a birthday or a time of day, and the celebrant's name. A phrase doesn't count if more than half of the speeches have it, and at least six. One with no words isn't a speech.
- The common words include Filipino pronouns and particles, with or without a linker ("inyong"), and "eighteen" and "eighteenth", joined, hyphenated or spaced. A Filipino prefix is common before a hyphen, and the word after it counts as it would alone. A common word or the celebrant's name isn't made telling by 'y or 't, even in place of a final n ("ngayo'y"). All of these still count toward a turn's length.
- A few common Filipino words, such as "ring", "raw" and "Nina", are telling right after an English word such as "your" or "the".
- A notice counts a sentence as ending at a space that follows `.`, `?`, `!` or `…` with no letter or digit in between, so "Mr." ends one and "2.50" doesn't. One with no words isn't counted.
- A segment's `first` guests open it and its `last` guests close it, in the order listed, even if the party has to wait or similar speeches end up side by side. Everyone else goes between them.
- Counting those guests and the breaks' time, the order aims first for the fewest similar speeches side by side, even if the party then waits for a late guest. Then it aims for the earliest end, and then for two turns between similar speeches. A cue card warns of a wait, and of a pair that's still side by side.
- A turn lasts its segment's `seconds_each` (60 by default), plus 15 seconds for every 30 words or part of that.
- A break begins when the previous turn or break ends, or else at the party's start, and its segment's first turn waits for it. A segment with no turns keeps its break, unless no turn follows. The planned end is the last turn's.
- The next turn's cue card begins its notes with one for each break, and its "Fill up to" counts only the wait after them. No other reply but the wishes names a break.
- Wishes can be set whenever guests can be invited, and can always be read. They outlast a reopening, apply at the deadline too, and never affect a notice. A listed guest who isn't confirmed at closing is skipped. One who's removed leaves the wishes, even if they're invited again.
- Wishes get 400, and nothing changes, for an unknown or repeated segment, an id that's no guest's, a guest placed outside their segment or twice, a speaker or a repeat in `first_pick`, a break that isn't 1 to 240 whole minutes, or a break's name that's blank or too long. They're read back in the order sent, with each segment's name as the debut spells it.
- The host may swap two guests who have turns in one segment, as often as they like until the debut is over, even if those turns' time has passed. Every turn is then timed again from the party's start, and begins once the turn and any breaks before it have ended and its guest has arrived. So the planned end may move either way. Notices don't change.
- A swap gets 409 `not_closed` with no program, 409 `over` once the debut is over, 400 for anything but two different guests with turns in one segment, and 409 `placed_by_wishes` if either is listed in `first` or `last`, in that order. A refusal changes nothing.
- After a swap, echo warnings follow the new order, by what closing found. A program from before swaps only knows which of its neighbors were similar, so there a card loses its warning when a swap changes the turn before it, and none gains one.
- After closing, a writer may reword until the party starts, if the speech still fits their turn. That removes their notice. The program doesn't change.
- A notice goes when its speech changes or is withdrawn, or when another closing includes its writer and replaces it.
- The host may change the spare songs until there's a program, even past the deadline. If an upgrade makes two of them one song, and leaves too few, the debut may stay that short but get no shorter, and doesn't close until the host adds another. Closing it by hand gets 409 `too_few_spare_songs`.
- The host may correct a guest's name until the debut is over, and it then gets 409 `over`, whatever the id. A correction doesn't stop an old program from ending by the clock.
- Any other change after closing needs the host to reopen the debut, which discards the program and its swaps. That's possible until the debut is over, and a host may set times 60 times an hour.
- A program that was stored before hosts could finish makes its debut over at its planned end. If the host reopens that debut or swaps two turns first, it then waits for them, so a swap that shortens the program can't end the party.
- If the clock is set back, a finished debut stays over, but it's secret again until its planned end.
- A host has at most 50 debuts, each within ten years. A debut has at most 20 segments, 200 guests and 200 spare songs. A tribute has at most 10 songs and 4,000 characters, a name or a title 120, and `seconds_each` is at most 1,800. One account may have 16 requests open at once.
