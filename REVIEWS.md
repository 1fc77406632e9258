# Reviews

Each review describes the app as it was then. These findings have been dealt with since, and the rest still stand:
- **First review:** bug 1, about printing. "Accept all" now names each change to the player's part, and the owner has settled that it leaves a proposal which an earlier adoption has changed.
- **Second review:** bugs 1 to 3. A retyping now says which agreements it ends.

## 2027-01-09, at f2f0301

**Tried,** on the built server and in Chromium:
- 14,000 random steps of proposing, accepting, declining, retyping and reopening, on 358 pieces with tuplets, repeats and endings. Every trace, adoption and agreement matched a model that was written apart from the code.
- "Match" on 97 random quartets, odd text in a part, and a stranger and an admin asking for the music.
- The largest piece with 20 proposals, where "Accept all 15" took 5 s.
- "Accept all" with a slow network, an outage, lost replies and two players at once. Double clicks, a restart, a reload and signing out during a draft, and printing.

I found no wrong stroke or clash, and no change made without consent.

### Bugs, worst first
1. **Printing cuts off the right end of a line, and loses repeat signs and notes.** NOTES.md says "Print gives what's drawn", so paper should have all that the screen has. Both cases are in 4/4, printed to PDF by Chromium on upright A4 with its default margins.
   - All four parts are `8*24 :| 8*232`, and the window is 1920 pixels wide. The screen has the `:|` that ends bar 3. On paper it's missing from all four parts, so the repeat opens and never closes. Each full line loses its last bar line too, and a scroll bar is printed down the side.
   - The parts are `32*32 | 4*4`, `16t*24 | 4*4`, `8*8 | 4*4` and `4*4 | 4*4`, and the window is 1400 wide. The screen has all of bar 1. On paper it stops early in beat 4, and goes on to bar 2. Violin I loses her last 5 notes, Violin II his last 3, and the viola its last, each with its bowing. A bar of `32*48` in 12/8 is cut off in the same way.
2. **"Accept all" can leave proposals that are in the score out of its count of them.** The ticket says that the screen tells what became of them.
   - All four parts are `4*8`. Both violins and Cello share bar 1, and Violin II, Viola and Cello share bar 2. Violin I proposes a slur over her first two notes, and Viola an up-bow at bar 2, beat 1. Violin II and Cello both open "Accept all 2", on links with 400 ms of delay, and Cello presses "Accept them" 0.1 s after Violin II.
   - Both are adopted, so both players should read "2 are in the score." Cello does. Violin II reads "2 no longer need you.", which is also what he'd read if both had been declined or withdrawn.
3. **A reason that's out of sight can block a draft.** This is small.
   - Violin I has `4*8`, in a shared passage. She drafts a slur, and types a reason of 301 characters. She presses Undo, and marks her first note down-bow, which affects nobody else, so the reason's field goes.
   - "Put it in my part" should save it, since she's asked for no reason. It's refused with "Say why (optional): Keep it to 300 characters.", and there's no such field on the screen to shorten.

### For the owner to decide
These follow NOTES.md, or it's silent on them, but each could hurt a player. What the owner has settled there is left out.
- **"Accept all" can change a player's part without saying how.** Violin I proposes four slurs in Violin II's part. His dialog gives the reversals and clashes, but of the slurs only "Violin II: 4 changes to slurs and marks, from bar 1, beat 1 to bar 2, beat 4", and it draws nothing. Does that count as shown, under rule 6?
- **"Accept all" does little when the proposals are in one part** (the open question in NOTES.md). Both violins have `4*20` and share it all, and Violin I proposes a slur over the first two notes of each bar. "Accept all 5" adopts one. The other four then need both players again, so she has to accept her own proposals afresh.
- **Typing in a forgotten bar puts the later bowings on other music, with no warning.** `4*4 | 2 4 4` has a slur over its first two notes, and an up-bow on the half note. Retyped as `4 4 2 | 4*4 | 2 4 4`, the slur is in the new bar and the up-bow is on a quarter, since both keep their bar and beat. The typing screen says only "10 notes in 3 bars.", and the history names nothing.
- **Renumbering the bars leaves the history pointing at the wrong ones.** After the leader changes the first bar from 1 to 17, older lines still say "bar 1", and no line records the change. Those lines are the only record of what a retyping took off.
- **A quartet whose leader is gone can't get another.** With the leader's account disabled, neither a player nor an admin can hand over the lead or free the seat. So nobody can mark a passage, and a proposal that needs the leader can't be adopted.

## 2027-01-09, second review, at 1721513

The code is as it was at the first review, so that one's bugs still stand, and aren't repeated here.

**Tried,** on the built server and in Chromium:
- The drawing of 104 random scores in all 13 meters, at four widths, as a score and as "My part". Every note was in the right bar and column, and inside just its own passages.
- "Match" on the largest pieces, with up to 400 repeats, which took a second at most.
- Upgrading what three earlier releases saved, with an old page still open. Parts, agreements and history were kept. Coming from the first release (4aee85d), a waiting slur asks everyone again.
- Killing the server eight times while four players saved, which lost no confirmed save. It wouldn't start on a data file cut short, a missing folder under DATA_THERE, or a folder in use.
- Joining by a seat's link, inviting an address that's taken, resetting a password, signing in as someone else over a draft, and removing a player whose screen is open.
- Leaving a half-typed part, typing one in two tabs, odd numbers in a passage, and shelving a piece during a draft.

I found no wrong stroke or clash, no change without consent, and no saved data lost. I couldn't try `out/backup`, since `stet deploy docker` needs a tool that this machine lacks.

### Bugs, worst first
All are in 4/4.
1. **One busy bar cuts the end off the score's other lines, on screen and on paper.** README.md says that the score is broken into lines to fit the window, and NOTES.md that "Print gives what's drawn". Bars of plain quarter notes should fit, whatever is in a later bar. The first review saw only the busy bar itself cut, and only on paper.
   - Violin I has `4*28 | 32*32`, Violin II `4*28 | 16t*24`, and the others `4*32`. A window 1400 pixels wide shows every note. Printed from it on upright A4, **all four parts lose beats 2 to 4 of bar 4, and beats 3 and 4 of bar 7,** with their bowings.
   - On a phone 390 pixels wide, that piece's bars 1 to 7 are drawn at over twice their usual size, and beats 3 and 4 of each are out of sight until the score is scrolled sideways. At 1024 pixels, each full line hides 3 of its 8 beats.
   - Sixteenths against triplets are enough on the phone. With `16*16` and `8t*12` in bar 8, beat 4 of every earlier bar is hidden. With `4*32` in all four parts, everything fits.
2. **A passage can be drawn over the wrong bar.** This is small.
   - Cello has `1 1`, and the others `4*8`. The leader marks "Run" for all four, from bar 1, beat 2 through bar 1, beat 4. The cellist chooses "My part".
   - It should be drawn in bar 1, or not at all. Its bracket is at the start of bar 2, and its name is over bar 2's note, which isn't in it. It prints that way too, and the browser logs an error about a negative width.
3. **A dotted triplet is drawn as two triplets.** This is small.
   - A part is `8.t 16t 8t 4 2`, or anything else that begins with those three lengths. They're one triplet that fills one beat, and should have one bracket.
   - The dotted eighth gets a "3" and a bracket to itself, and the other two notes get another.
4. **A player who has accepted can't decline once the proposer has left.** This is small, since they can withdraw it, though with no reason given.
   - All four have `4*8`, and share both bars. Cello proposes a slur over her first two notes, Violin II accepts, and Cello leaves the quartet.
   - NOTES.md says that he may decline until the last of the others accepts. His "Decline" button goes when she leaves, and he has only "Rework" and "Withdraw".

### For the owner to decide
These follow NOTES.md, or it's silent on them, but each could hurt a player.
- **"Rework" can cost a player their own draft, and sends its reason with another change.** Violin II drafts a slur with the reason "my own idea", and then reworks Violin I's proposal. Nothing says that his draft was replaced. Once he presses "Propose" or "Discard", Undo can't bring it back. The reason stays in its field, so the reworked proposal goes out with it unless he notices.
- **A retyping ends agreements without saying so.** Both violins have `4*8`, with 7 agreed differences. Violin II saves `4*4` by mistake, and then `4*8` again. Four of the 7 are now clashes. The typing screen said only "4 notes in 1 bar." before the first save, and the history names none of them.
- **A part's earlier lengths can't be got back.** Saving an empty box erases the part with no question asked, and the history says only "retyped the Violin II part".
- **The history doesn't say which proposal was answered.** Ann makes two, and Bo accepts one, which goes on waiting, and declines the other. It reads "Bo accepted Ann's proposal" and "Bo declined Ann's proposal", with nothing to tell them apart.
- **A passage gets a green "No clashes" before its parts are typed.** All four share bars 1–2, Violin I has `4*8`, Violin II has `4*4`, and the others have nothing. The piece's tile holds that badge back until all four have typed, but the passage's card doesn't.
