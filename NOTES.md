# Notes

## What must always hold
1. The celebrant can't read any tribute until the host has finished the debut and its last turn's time has passed. A clock-ended program (below) needs only the second.
2. Only its writer can write a tribute, and no other guest can read it. An overlap notice never quotes another guest's words.
3. Every confirmed participant appears exactly once, in their segment.
4. Every dancer has a song, which is their own or a spare, and no song is used twice.
5. Nobody is scheduled before they arrive, or during someone else's turn, and a turn is long enough for its speech.
6. Every program keeps the host's wishes: who opens and closes each segment, who picks first, and each break in full.
7. Closing always makes a program that keeps rules 3 to 6, whatever the guests have submitted and the host has wished.
8. Only the host can see or change the wishes, swap turns or finish the debut.
9. A debut that's over can only be deleted, and until then its tributes and program stay as they are.
10. A swap moves only its two guests in the order, and changes nobody's song, tribute or length of turn.
11. A new arrival time or a corrected name never loses or alters a speech or a list of songs, and a guest's delay never changes anyone's song.

## Other rules
These are the ones that neither SPEC.md nor README.md gives. "Settled" marks what the owner has decided.

### Accounts and guests
- One address may sign up 600 accounts an hour, and any name that differs from the others by more than its case is allowed (settled). A name can't be an email address, or have an @ after its first character, since nothing checks whose address it is.
- The celebrant and each guest need an account before the host names them. The host may be a guest, but the celebrant can be neither. She and the segments can't be changed later.
- The host is trusted to name the right account as the celebrant, to give the real start, and not to fish for phrases by taking a guest's seat and reopening (settled).
- No route shows the host a speech, and cue cards have only names, times and songs (settled).
- A guest is in just one segment, and a dancer may add a speech to their dance (settled). A segment needn't have exactly 18 guests.
- A guest is confirmed while they have a tribute whose arrival is within 12 hours of the start, even if a move has put it on another day.
- A speaker needs a speech and can't choose songs. A dancer may choose none.
- In a submission, `""` or `[]` clears the `speech` or the `songs`, and a null gets 400. In the first, or the first after a withdrawal, one that's left out is empty.
- The host may correct a name until the debut is over, and then gets 409 `over`, whatever the id.

### Songs
- A dancer whose songs all go to others, or who chose none, gets a spare. The spares have to be different songs (settled), and the host may change them until there's a program, even past the deadline.
- The dancers in `first_pick` choose first, in the order listed. Each gets their highest-ranked song that no earlier one has taken. One with no such song gets a spare, which is chosen with everyone else's, so it costs nobody a song of their own.
- Of the other dancers, as many as possible get a song of their own, and the sum of those songs' ranks is as low as it can be. A song keeps its rank though one above it was picked first.
- Where several playlists are equally good, the order in which the dancers' accounts were made decides, and not that of their invitations or submissions.
- Two recordings of one title are the same song, whoever the artist is, and so are two unrelated songs with one title. A title with its subtitle in brackets is another song than the same words without them (settled).
- For comparing, a title stops at the first dash (-, – or —) with a space on each side, or the first whole word "feat", "ft" or "featuring". That has to be outside brackets, and have a letter or digit somewhere before it. It's still shown as it was typed.
- In finding that place, accents are ignored, any kind of space counts, and so do lookalikes of "-" such as the minus sign. A word ends at anything but a letter or digit. A bracket that's never closed doesn't count as one.
- What's left of a title is compared without case, accents, spaces, punctuation or notes in brackets that no word follows, and "&" is "and". A title with no letters or digits is compared by its symbols.

### Speeches and notices
- Two speeches are similar if they share three telling words with only common ones between them, or four words in a row within a sentence, of which two are telling.
- A phrase doesn't count if more than half of the speeches have it, and at least six. It's taken for the party's theme, so its tellers aren't warned, and may be side by side (settled). A text with no words isn't a speech.
- A word is telling unless it's common or part of the celebrant's name. The common words include greetings for a birthday or a time of day, Filipino pronouns and particles with or without a linker ("inyong"), and "eighteen" and "eighteenth", joined, hyphenated or spaced.
- A Filipino prefix is common before a hyphen, and the word after it counts as it would alone. A word isn't made telling by 'y or 't, even in place of a final n ("ngayo'y"). A few common Filipino words, such as "ring", "raw" and "Nina", are telling right after an English word such as "your" or "the".
- A sentence ends at a space that follows `.`, `?`, `!` or `…` with no letter or digit in between, so "Mr." ends one and "2.50" doesn't. One with no words isn't counted.
- Notices come at every closing, and outlast a reopening. One gives the numbers of the writer's own sentences, and neither quotes the shared phrase nor names anyone (settled). It goes when its speech changes or is withdrawn, or when another closing includes its writer and replaces it. Neither wishes nor swaps affect it.
- After closing, a writer may reword until the party starts, if the speech still fits their turn. It isn't compared again, so it may echo its neighbor with no warning (settled).

### The running order
- A turn lasts its segment's `seconds_each` (60 by default), plus 15 seconds for every 30 words or part of that, common or not. It begins once the turn and any breaks before it have ended and its guest has arrived. The planned end is the last turn's.
- Counting the wished places and the breaks' time, the order aims first for the fewest similar speeches side by side, even if the party then waits for a late guest. Then it aims for the earliest end, and then for two turns between similar speeches. A cue card warns of a wait, and of a pair that's still side by side.
- A break begins when the previous turn or break ends, or else at the party's start. A segment with no turns keeps its break, unless no turn follows.
- None of the order's aims counts a pair with a break between them, and no cue card warns of one, though their writers get notices (settled).
- A cue card begins its notes with one for each break before its turn, and its "Fill up to" counts only the wait after them. No other reply but the wishes names a break. The last card reminds the host to finish.

### Wishes, swaps and reopening
- A segment's `first` guests open it and its `last` guests close it, in the order listed, and everyone else goes between them. A listed guest who isn't confirmed at closing is skipped.
- Wishes can be set whenever guests can be invited. They can always be read, in the order sent, with each segment's name as the debut spells it. They outlast a reopening, and apply at the deadline too. A guest who's removed leaves them, even if they're invited again.
- Wishes get 400, and nothing changes, for an unknown or repeated segment, an id that's no guest's, a guest placed outside their segment or twice, a speaker or a repeat in `first_pick`, a break that isn't 1 to 240 whole minutes, or a break's name that's blank or too long.
- The host may swap as often as they like, even turns whose time has passed. Every turn is timed again from the party's start, so the planned end may move either way. The program, the cue cards and the keepsake follow the new order, and so do echo warnings, by what closing found.
- A swap gets 409 `not_closed` with no program, 409 `over` once the debut is over, 400 for anything but two different guests with turns in one segment, and 409 `placed_by_wishes` if either is listed in `first` or `last` (settled), in that order. A refusal changes nothing.
- After closing, any change but a rewording, a swap or a corrected name needs the host to reopen the debut, which discards the program. That's possible until the debut is over.
- A debut's `stage` stays `under_way` until its host finishes it. If the clock is set back, a finished debut stays over, but it's secret again until its planned end.

### Old data
src/old_data.stet explains these three kinds.
- A *clock-ended program*, from before hosts could finish, makes its debut over at its planned end. Only a reopening or a swap before then makes it wait for its host.
- In an *unnumbered program*, from before swaps, a card loses its echo warning when a swap changes the turn before it, and none gains one.
- *Merged titles* are those that an upgrade has made one song. A stored program plays both unless the host reopens the debut, which is the one exception to rule 4 (settled). If they leave too few spares, the debut may stay that short but get no shorter, and doesn't close until the host adds another. Closing it by hand gets 409 `too_few_spare_songs`.

### Limits
- A host has at most 50 debuts, each within ten years, and may set times 60 times an hour. One account may have 16 requests open at once.
- A debut has at most 20 segments, 200 guests and 200 spare songs. A tribute has at most 10 songs and 4,000 characters, a name or a title 120, and `seconds_each` is at most 1,800.
