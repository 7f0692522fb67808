# Notes

## Open questions
SPEC.md leaves these open. Each has the answer that the program gives today.
- **When may the celebrant read the tributes?** When the last turn of the program ends. At the party's start, she could still read a speech before it's given.
- **May the host read the speeches?** No. Cue cards have names, times and songs.
- **May a notice quote the shared phrase?** No, since those are the other guest's words too. It gives the numbers of the writer's own sentences, and names nobody.
- **What if all of a dancer's songs go to others?** They get one of the host's spare songs. The host has to list as many different spares as there are dancers, so that closing can't fail.
- **Are two recordings of one title the same song?** Yes, whoever the artist is. So two unrelated songs with one title are never both played.
- **Can a guest be in two segments?** No. A dancer may add a speech to their dance.

## What must always hold
1. The celebrant can't read any tribute before the party.
2. An overlap notice never quotes another guest's words.
3. Every confirmed participant appears exactly once, in their segment.
4. Every dancer has a song, and no song is used twice.
5. Nobody is scheduled before they arrive, or during someone else's turn.
6. Only its writer can write a tribute, and no other guest can read it.
