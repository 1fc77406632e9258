# Notes

## Open questions
None.

## Rules that must always hold
1. Strokes alternate down and up, starting down. A slur keeps its notes in one stroke, and a mark sets a stroke's direction. A part is bowed exactly as if it were written out in the order of playing, with its marks, and with the slurs whose notes still follow one another.
2. A change is traced through every stroke that it reverses, in the order of playing, so it can reverse notes that are written before it.
3. Two notes are compared only if they start on exactly the same fraction of a beat as written, in a passage that both players share, and first time with first or second with second. A note that's played once counts as a first time.
4. Nobody's part changes without their consent.
5. A change of bowing is made only when every player whose shared passage it affects, on either time, has accepted it. Retyping and the leader have ways round this, which the owner has settled below.
6. Nobody accepts for someone else, and an acceptance counts only for the consequences that the player was shown. Once those change, it has lapsed for good.
7. A difference is agreed only by both of its players. An agreement hides a difference only if that difference has lasted ever since they agreed to it, and only on the time that was agreed.
8. An agreed difference is never reported as a clash, and ends only by something that one of its two players does or accepts.
9. Only the leader marks passages.
10. Only a quartet's players can see or change its music.
11. Retyping a part never adds or moves a slur or mark, and the same lengths typed another way lose none, except a slur into a new second ending.
12. A retyping takes off no slur or mark that the history doesn't name.
13. A shelved piece can't be changed, except that the leader can bring it back.
14. The leader's answer to a proposal counts for no more than anyone else's.
15. Nobody has two seats in one quartet.
16. No slur leads into a second ending.
17. "Accept all" adopts no proposal that still needs another player.
18. Every acceptance that "Accept all" gives has its line in the history.
19. Paper has all the music that's drawn on the screen.
20. "Accept all" changes no slur or mark in a player's part that it didn't name to them.
21. A retyping ends no agreement that its line in the history leaves out.

## Settled by the owner
- **Accepting turns the drawn clashes into agreed differences.** A player who would rather match reworks the proposal, so that their part follows.
- **Retyping needs nobody's consent,** since the lengths and the repeats are the composer's. That holds even if it turns strokes round, or takes off slurs and marks that were agreed.
- **A proposal that needs an empty seat waits** until it's filled, or until the leader takes the seat out of the passage.
- **The leader is trusted with passages and seats.** They can remove a passage, rebow their own part unasked, and mark it again. They can also free a seat and fill it from a second account, which then answers for that part.
- **There's no storage quota.** README.md warns whoever puts the app online.
- **An old agreement whose difference ended, and came back, under an earlier release stays agreed.** Either of its players can reopen it.
- **The history shows its latest 100 entries.** Older lines are kept, but out of sight.
- **A part that stops inside another's repeat gets the warning,** since the bars that both reach are played twice in one part and once in the other, so their second time isn't compared. The warning goes once the shorter part is typed as far as the same `:|`.
- **"Match" always clears the chosen player's clashes, and gives up two things if it must.** If a repeated note is agreed on one time only, and keeping that would leave a clash on the other, it makes both times match, which ends the two players' one-time agreements in that repeat. If the chosen player slurs into a repeat, and no added mark brings the second time round, a mark takes that slur's place. Both are only drafted, and need the usual consent.
- **"Accept all" leaves a proposal that an earlier adoption has changed,** since the player hasn't been shown what it would now do. They're told to look at it again.

## Who may see and do what
- **A visitor** may create an account and sign in.
- **Anyone who is signed in** may start a quartet, which they then lead, or take a seat by its invitation link. They may play in several quartets.
- **A player** sees all of their quartet's music. They add pieces, type their own part, propose slurs and marks in any part, answer the proposals that need them, withdraw their own, and may leave.
- **The leader** is a player who also marks passages, edits and shelves pieces, sees the invitation links, renames the quartet, frees a seat and hands over the lead.
- **Staff and admins** look after accounts. That shows them no quartet's music.

## Other rules that a player would notice
- A rest doesn't change whose turn it is, and a slur may cross one. Tied lengths are one note, and a note inside a slur is compared like any other.
- `|:` opens a repeat, `:|` closes it, and `:|:` does both. Only the first repeat may leave out `|:`, and then goes back to the start. `[1` begins a first ending, which runs to the `:|`, and `[2` must come next. A sign takes no time, and may stand inside a bar, so it doesn't check the counting as `|` does.
- A part is refused, with the bar named, for a repeat that's unclosed or inside another, a sign out of place, an empty repeat or ending, or a tie across a sign. Rests are enough to fill a repeat or an ending. A repeat needs something before its `[1`, and a second ending needs something before the next `|:`.
- A repeat is played twice, and skips its first ending the second time. A slur or mark holds both times, but going back to a slurred note starts a new stroke. No slur crosses a `[2`, even if the first ending has only rests.
- Parts whose repeats differ are saved. The piece's screen names each two such parts, and the bars where their signs differ, among those that both reach. Leaving out the first `|:` makes no difference.
- A repeated note has one sign if both times are alike. It has two, numbered 1 and 2, if they differ, or if either is reversed, clashes or is agreed. Words that don't say "second time" are about the first.
- "Match" works on both times. It marks the chosen player's part only where their strokes come out the other way the second time and the others don't follow that. The mark can fall outside the passage, on the note that starts a slur or on the repeat's last stroke.
- A mark belongs to the first note of its stroke. Slurring onto a marked note takes the mark off.
- A change affects a player if it reverses a note in a passage that they have a note in, even if it makes no clash for them. One that affects nobody else, in one's own part, is made at once.
- A draft and its reason are kept only in their tab, which asks before it's left. A draft that's changed while it's being proposed stays open, with all that's in it. "Rework" replaces the draft, and Undo brings it back.
- Proposing counts as accepting. One decline ends a proposal, and a player may decline after accepting, until the last of the others accepts.
- If the score changes what a proposal would do, every acceptance lapses, the proposer's too. A player's acceptance doesn't count while they're out of their seat. It does if they're back in it before anyone else accepts.
- On a piece's screen, the first proposal that needs the player is drawn unasked. After that, each waits for "Review it", so that one never takes the place of another that they're reading.
- "Accept all" is offered when two or more of a piece's proposals need the player. It doesn't count one that's declined, doesn't ask them or has their acceptance already, and a shelved piece has none.
- It asks once, with what each would do in words, and then accepts just those, oldest first, each as "Accept" would. One that arrives meanwhile isn't among them, and one that has since changed, gone or been declined is passed over. The player's draft stays.
- Its words name each slur and mark that would be added to the player's own part or taken off it, by bar and beat, however many there are. That includes a mark that another replaces. More than three changes in another part are summed up, as they are for every part on a card and in the history.
- Afterward it says how many are in the score, wait for others, need another look or no longer need the player. Each acceptance is saved by itself, so if it's cut off, those that it gave stand and the rest still wait.
- Accepting again, as from a screen that's behind, adds no second line to the history.
- A declined proposal stays until its proposer dismisses it. Anyone may clear away the proposals of a player who has left.
- An agreement is between two seats at one moment, on one time. It lasts while both have a note that starts there and the two go opposite ways on that time, unless one of them reopens it. One about the second time ends if either note is no longer repeated. An agreement outlasts a change that reverses both notes, a change of player, and the removal of its passage.
- Once an adopted change or a saved retyping makes the two notes match, or takes either away, the agreement has ended for good, whether or not a passage covers it then. Nobody is asked just for that, and a later difference there is a clash like any other. A draft or a waiting proposal ends nothing.
- An agreement that an earlier release saved has ended if its notes match or are gone. If it hid a clash from a waiting proposal, that proposal asks its players again.
- Retyping keeps a mark if its note still starts at the same moment, and a slur if both of its notes do and no new note or `[2` comes between them. Its line in the history names each one that it took off, by bar and beat, however many there are. If a slur loses only some of its notes, the line names the stretch that it lost.
- Before a retyping is saved, its screen says how many agreed differences would end, and with whom. Its line in the history gives them for each two players and each time, with how many and from where to where. Both count every one that ends, whether or not a passage covers it, and say nothing if none does.
- A bar that's too wide for the window has a line to itself, which is drawn smaller and then scrolls sideways. No other line changes size or scrolls.
- Print gives what's drawn, with a caption if that's a proposal or a draft. It has the screen's lines, each scaled to fit upright A4 or US Letter, so a very busy bar comes out small.
- A passage is whole beats, and has the notes that start in it, on both times. The leader changes passages without asking, and the history shows it.
- A passage's bracket and tint lie within its own bars, where its name starts, and take in just the notes that start in it. Room is made for an edge that falls where no note starts, so it's drawn even if it has no note.
- A part stays with its seat when a player leaves. The leader can't leave without handing over, which replaces any unused links.
- A piece is shelved, and never deleted. Its meter is fixed while it has notes, rests or passages. A quartet can be deleted only while it has one player and no pieces.
- A part has up to 64 bars, 400 notes and 400 rests. Those and the bar numbers count what's written, straight through. A piece has up to 30 passages, and 5 proposals from each player.
