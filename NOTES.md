# Notes

## Open questions
The brief is silent on these. Each says what the app does for now.
- **What does accepting do to the clashes that a proposal draws?** They become agreed differences, since both players have seen them and said yes. A player who would rather match reworks the proposal, so that their part follows.
- **Does retyping note lengths need the others' agreement?** No. The lengths are the composer's, so a player corrects their own freely, even if that turns later strokes round. So a player can also shed agreed slurs and marks unasked, by retyping to another rhythm and back, and a slip that's saved loses them for good. The screen warns first, and the history shows both steps but not what was lost. The alternative is to make such a retyping a proposal, which would keep a wrong note in the part until the others accept.
- **May the leader get round the others' consent?** Yes, in two ways. They can remove a passage, rebow their own part unasked, and mark it again, which the history shows. And they can free a seat and fill it from a second account, which then answers for that part. The history names that account, but has no line for a change of seat. The alternative is to ask a passage's players before it's narrowed, and the other players before a seat is freed.
- **Does an agreement end when its two players come to match?** No. It stays, unseen, and has no Reopen button until they differ there again. A later difference at that moment is then shown as agreed and not as a clash, even if it comes from retyping or a new player. The alternative is to end it when they match, or when either note goes.
- **Who answers for an empty seat?** Nobody. A proposal that needs that seat waits until it's filled, or until the leader takes the seat out of the passage.
- **How much may one account store?** There's no limit on quartets, pieces or history, and anyone may join. A script adds about 6 MB a second to the server's memory, so one stranger could fill it. The alternatives are a quota, or joining only by invitation, which share/joining.stet turns on.

## Rules that must always hold
1. Strokes alternate down and up, starting down. A slur keeps its notes in one stroke, and a mark sets a stroke's direction.
2. A change is traced through every later stroke that it reverses.
3. Two notes are compared only if they start on exactly the same fraction of a beat, in a passage that both players share.
4. Nobody's part changes without their consent.
5. A change of bowing is made only when every player whose shared passage it affects has accepted it. The open questions have the ways round this.
6. Nobody accepts for someone else, and an acceptance counts only for the consequences that the player was shown. Once those change, it has lapsed for good.
7. A difference is agreed only by both of its players, and stays agreed until one of them reopens it.
8. An agreed difference is never reported as a clash.
9. Only the leader marks passages.
10. Only a quartet's players can see or change its music.
11. Retyping a part never adds or moves a slur or mark, and the same lengths typed another way lose none.

## Who may see and do what
- **A visitor** may create an account and sign in.
- **Anyone who is signed in** may start a quartet, which they then lead, or take a seat by its invitation link. They may play in several quartets, with one seat in each.
- **A player** sees all of their quartet's music. They add pieces, type their own part, propose slurs and marks in any part, answer the proposals that need them, withdraw their own, and may leave.
- **The leader** is a player who also marks passages, edits and shelves pieces, sees the invitation links, renames the quartet, frees a seat and hands over the lead. The leader's answer to a proposal counts for no more than anyone else's.
- **Staff and admins** look after accounts. That shows them no quartet's music.

## Other rules that a player would notice
- A rest doesn't change whose turn it is, and a slur may cross one. Tied lengths are one note, and a note inside a slur is compared like any other.
- A mark belongs to the first note of its stroke. Slurring onto a marked note takes the mark off.
- A change affects a player if it reverses a note in a passage that they have a note in, even if it makes no clash for them. One that affects nobody else, in one's own part, is made at once.
- A draft and its reason are kept only in their tab, which asks before it's left. A draft that's changed while it's being proposed stays open, with all that's in it. "Rework" replaces the draft, and Undo brings it back.
- Proposing counts as accepting. One decline ends a proposal, and a player may decline after accepting, until the last of the others accepts.
- If the score changes what a proposal would do, every acceptance lapses, the proposer's too. A player's acceptance doesn't count while they're out of their seat. It does if they're back in it before anyone else accepts.
- On a piece's screen, the first proposal that needs the player is drawn unasked. After that, each waits for "Review it", so that one never takes the place of another that they're reading.
- A declined proposal stays until its proposer dismisses it. Anyone may clear away the proposals of a player who has left.
- An agreement is between two seats at one moment. It lasts through later changes, retyping and a change of player, and shows whenever those two differ there in a shared passage.
- Retyping keeps a mark if its note still starts at the same moment, and a slur if both of its notes do and no new note comes between them.
- Print gives what's drawn, with a caption if that's a proposal or a draft.
- A passage is whole beats, and has the notes that start in it. The leader changes passages without asking, and the history shows it.
- A part stays with its seat when a player leaves. The leader can't leave without handing over, which replaces any unused links.
- A piece is shelved, and never deleted. Its meter is fixed while it has notes, rests, passages or agreements, even ones that aren't showing. A quartet can be deleted only while it has one player and no pieces.
- A part has up to 64 bars, 400 notes and 400 rests. A piece has up to 30 passages, and 5 proposals from each player. Its history shows the latest 100 entries.
