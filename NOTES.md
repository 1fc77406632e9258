# Notes

## Open questions
None.

## Rules that must always hold
1. Strokes alternate down and up, starting down. A slur keeps its notes in one stroke, and a mark sets a stroke's direction. A part is bowed exactly as if it were written out in the order of playing, with its marks, and with the slurs whose notes still follow one another. No slur leads into a second ending.
2. A change is traced through every stroke that it reverses, in the order of playing, so it can reverse notes that are written before it.
3. Two notes are compared only if they start on exactly the same fraction of a beat as written, in a passage that both players share, and first time with first or second with second. A note that's played once counts as a first time.
4. Nobody's part changes without their consent. A change of bowing is made only when every player whose shared passage it affects, on either time, has accepted it. Retyping and the leader have ways round this, which are below.
5. Nobody accepts for someone else, and the leader's answer counts for no more than anyone else's. An acceptance counts only for the consequences that the player was shown. Once those change, it has lapsed for good.
6. A difference is agreed only by both of its players, and the agreement ends only by something that one of them does or accepts. An agreed difference is never reported as a clash. An agreement hides a difference only if that has lasted ever since they agreed to it, and only on the time that was agreed.
7. Only a quartet's players can see or change its music, and only its leader marks passages. Nobody has two seats in one quartet.
8. Retyping a part never adds or moves a slur or mark, and the same lengths typed another way lose none, except a slur into a new second ending. Its line in the history leaves out no slur or mark that it takes off, and no agreement that it ends.
9. A shelved piece can't be changed, except that the leader can bring it back.
10. "Accept all" adopts no proposal that still needs another player, and changes no slur or mark in a player's part that it didn't name to them. Every acceptance that it gives has its line in the history.
11. Paper has all the music that's drawn on the screen.

## Other rules that a player would notice

### Who may do what
- Anyone who is signed in may start a quartet, which they then lead, or take a seat by its link. They may play in several quartets.
- A player sees all of their quartet's music. They add pieces, type their own part, propose slurs and marks in any part, and may leave. A part stays with its seat.
- The leader also edits and shelves pieces, sees the seats' links, renames the quartet, frees a seat and hands over the lead. They can't leave without handing over, which replaces any unused links.
- The leader is trusted with passages and seats. They change passages without asking, which the history shows, so they can remove one, rebow their own part, and mark it again. They can also free a seat and fill it from a second account, which then answers for that part.

### Parts and passages
- A rest doesn't change whose turn it is, and a slur may cross one. Tied lengths are one note, and a note inside a slur is compared like any other.
- A mark belongs to the first note of its stroke. Slurring onto a marked note takes the mark off.
- A first ending runs from `[1` to the `:|`, and `[2` must come next. A repeat sign doesn't check the counting as `|` does.
- A part is refused, with the bar named, for a repeat that's unclosed or inside another, a sign out of place, an empty repeat or ending, or a tie across a sign. Rests are enough to fill a repeat or an ending. A repeat needs something before its `[1`, and a second ending needs something before the next `|:`.
- The warning about unlike repeats names each two such parts, and the bars where their signs differ, among those that both reach. Leaving out the first `|:` makes no difference. A part that stops inside another's repeat gets the warning until it's typed as far as the same `:|`, since their second time isn't compared.
- Retyping needs nobody's consent, since the lengths and the repeats are the composer's. That holds even if it turns strokes round, or takes off slurs and marks that were agreed.

### Proposals
- A change that affects nobody else, in one's own part, needs no acceptance.
- A draft and its reason are kept only in their tab, which asks before it's left. A draft that's changed while it's being proposed stays open, with all that's in it. "Rework" replaces the draft, and Undo brings it back until the new one is proposed or discarded.
- Proposing counts as accepting. One decline ends a proposal, which then stays until its proposer dismisses it. While the proposer is in the quartet, a player who has accepted may still decline, until the last of the others accepts.
- If the score changes what a proposal would do, the proposer's acceptance lapses with the rest. A player's acceptance doesn't count while they're out of their seat. It does if they're back in it before anyone else accepts.
- A proposal that needs an empty seat waits until it's filled, or until the leader takes the seat out of the passage.
- On a piece's screen, the first proposal that needs the player is drawn unasked. After that, each waits for "Review it", so that one never takes the place of another that they're reading.
- More than three changes to one part are summed up. The exception is the player's own part in "Accept all", where each slur and mark that comes or goes is named by bar and beat, including a mark that another replaces.
- "Accept all" takes just the proposals that were waiting for the player's answer when it asked, each as "Accept" would, and leaves their draft alone. It passes over one that has since gone, been declined or changed, even by an earlier adoption in the same run. Each acceptance is saved by itself, so those that it gave stand if it's cut off. Afterward it says how many it adopted, and how many wait for others, need another look or no longer need the player.

### Agreements and "Match"
- Accepting turns the drawn clashes into agreed differences. A player who would rather match reworks the proposal, so that their part follows.
- An agreement is between two seats at one moment, on one time, and either player can reopen it. It outlasts a change that reverses both notes, a change of player, and the removal of its passage. It ends for good once an adopted change or a saved retyping makes the notes match, takes either away, or takes away the second time that it's about. Nobody is asked just for that, and it needs no passage. A draft or a waiting proposal ends nothing.
- An agreement from an earlier release stands if its notes go opposite ways, even if they had matched in between. If one that has ended hid a clash from a waiting proposal, that proposal asks its players again.
- "Match" works on both times. It marks the matched player's part only where their strokes come out the other way the second time and the others don't follow that. The mark can fall outside the passage, on the note that starts a slur or on the repeat's last stroke.
- "Match" always clears the matched player's clashes, and gives up two things if it must. If a repeated note is agreed on one time only, and keeping that would leave a clash on the other, it makes both times match, which ends the two players' one-time agreements in that repeat. If the matched player slurs into a repeat, and no added mark brings the second time round, a mark takes that slur's place. Both are only drafted, and need the usual consent.

### What's shown
- A repeated note has one sign if both times are alike. It has two, numbered 1 and 2, if they differ, or if either is reversed, clashes or is agreed. Words that don't say "second time" are about the first.
- A passage's bracket and tint lie within its own bars, where its name starts, and take in just the notes that start in it. Room is made for an edge that falls where no note starts, so it's drawn even if it has no note.
- A bar that's too wide for the window has a line to itself, which is drawn smaller and then scrolls sideways. Paper has the screen's lines, each scaled to fit upright A4 or US Letter, so such a bar comes out small. It has a caption if it shows a proposal or a draft.
- A retyping's line in the history names each lost slur and mark by bar and beat, as the bars were numbered then. If a slur loses only some of its notes, it names that stretch. It gives the ended agreements for each two players and each time, with how many and from where to where. It and the typing screen count those that no passage covers too, and say nothing of agreements if none ends.
- The history shows its latest 100 lines. Older ones are kept, but out of sight. Accepting again, as from a screen that's behind, adds no second line.

### Sizes
- A part has up to 64 bars, 400 notes and 400 rests, counted as they're written. A piece has up to 30 passages, and 5 proposals from each player. There's no storage quota.
