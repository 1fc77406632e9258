# Reviews

## 2027-01-09, at f2f0301

**Tried,** on the built server and in Chromium:
- 14,000 random steps of proposing, accepting, declining, retyping and reopening, on 358 pieces with tuplets, repeats and endings. Every trace, adoption and agreement matched a model that was written apart from the code.
- "Match" on 97 random quartets, odd text in a part, and a stranger and an admin asking for the music.
- The largest piece with 20 proposals, where "Accept all 15" took 5 s.
- "Accept all" with a slow network, an outage, lost replies and two players at once. Double clicks, a restart, a reload and signing out during a draft, and printing.

I found no wrong stroke or clash, and no change made without consent.

### Bugs, worst first
1. **Printing cuts off the right end of a line, and loses repeat signs and notes.** NOTES.md says "Print gives what's drawn", so paper should have all that the screen has. Both cases are in 4/4, printed to PDF by Chromium on upright A4 with its default margins.
   - All four parts are `8*24 :| 8*232`, and the window is 1920 pixels wide. The screen has the `:|` that ends bar 3. On paper it's missing from all four parts, so the repeat opens and never closes. Each full line loses its last bar line too, and a scroll bar is printed down the side.
   - The parts are `32*32 | 4*4`, `16t*24 | 4*4`, `8*8 | 4*4` and `4*4 | 4*4`, and the window is 1400 wide. The screen has all of bar 1. On paper it stops early in beat 4, and goes on to bar 2. Violin I loses her last 5 notes, Violin II his last 3, and the viola its last, each with its bowing. A bar of `32*48` in 12/8 is cut off in the same way.
2. **"Accept all" can leave proposals that are in the score out of its count of them.** The ticket says that the screen tells what became of them.
   - All four parts are `4*8`. Both violins and Cello share bar 1, and Violin II, Viola and Cello share bar 2. Violin I proposes a slur over her first two notes, and Viola an up-bow at bar 2, beat 1. Violin II and Cello both open "Accept all 2", on links with 400 ms of delay, and Cello presses "Accept them" 0.1 s after Violin II.
   - Both are adopted, so both players should read "2 are in the score." Cello does. Violin II reads "2 no longer need you.", which is also what he'd read if both had been declined or withdrawn.
3. **A reason that's out of sight can block a draft.** This is small.
   - Violin I has `4*8`, in a shared passage. She drafts a slur, and types a reason of 301 characters. She presses Undo, and marks her first note down-bow, which affects nobody else, so the reason's field goes.
   - "Put it in my part" should save it, since she's asked for no reason. It's refused with "Say why (optional): Keep it to 300 characters.", and there's no such field on the screen to shorten.

### For the owner to decide
These follow NOTES.md, or it's silent on them, but each could hurt a player. What the owner has settled there is left out.
- **"Accept all" can change a player's part without saying how.** Violin I proposes four slurs in Violin II's part. His dialog gives the reversals and clashes, but of the slurs only "Violin II: 4 changes to slurs and marks, from bar 1, beat 1 to bar 2, beat 4", and it draws nothing. Does that count as shown, under rule 6?
- **"Accept all" does little when the proposals are in one part** (the open question in NOTES.md). Both violins have `4*20` and share it all, and Violin I proposes a slur over the first two notes of each bar. "Accept all 5" adopts one. The other four then need both players again, so she has to accept her own proposals afresh.
- **Typing in a forgotten bar puts the later bowings on other music, with no warning.** `4*4 | 2 4 4` has a slur over its first two notes, and an up-bow on the half note. Retyped as `4 4 2 | 4*4 | 2 4 4`, the slur is in the new bar and the up-bow is on a quarter, since both keep their bar and beat. The typing screen says only "10 notes in 3 bars.", and the history names nothing.
- **Renumbering the bars leaves the history pointing at the wrong ones.** After the leader changes the first bar from 1 to 17, older lines still say "bar 1", and no line records the change. Those lines are the only record of what a retyping took off.
- **A quartet whose leader is gone can't get another.** With the leader's account disabled, neither a player nor an admin can hand over the lead or free the seat. So nobody can mark a passage, and a proposal that needs the leader can't be adopted.
