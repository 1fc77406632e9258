# Bowings

Bowings helps the players of a string quartet agree on which way their bows move, while they practice in different cities. Each player types in a short part as note lengths, and the leader marks the passages where players should match. Anyone can then try a slur or a mark on the score. The app draws every later stroke that it reverses, and every *clash* that it makes, where two players who should match would go opposite ways. It then asks just the players it affects to accept or decline.

## Try it
This example takes you from an empty server to an adopted slur. You play both violins: Ann in an ordinary browser window, and Bo in a private one, so that each stays signed in.

1. Start the server from this folder, and keep its terminal in sight. It prints each mail there instead of sending it.

       stet run --watch

2. **As Ann,** open http://127.0.0.1:8081 and press "Create an account". Enter `ann@example.com`, `Ann` and the password `a-long-password`, and press "Join". Copy the code from the terminal into "Code", and press "Join" again.
3. Press "Start a quartet", name it `Meridian`, leave your seat as Violin I, and press "Start". Under Violin II, press "Copy link".
4. **As Bo,** open that link in the private window. Create an account in the same way, with `bo@example.com` and `Bo`. You'll read "Ann has kept the Violin II seat for you." Press "Take the seat".
5. **As Ann,** press "Add a piece", call it `Haydn`, leave it in 4/4, and press "Add". Press "Type my part", and type `4 4 4 4 | 2 2`, which is four quarter notes and two half notes. You'll read "6 notes in 2 bars." Press "Save my part".
6. **As Bo,** open Haydn, and type and save the same part.
7. **As Ann,** press "Mark a passage", name it `Theme`, leave the rest as it is, and press "Mark it". Its card says "No clashes".
8. Click the first note of Violin I, and press "Slur to next". Your draft says this:

   > Violin I: slur from bar 1, beat 1 to bar 1, beat 2
   >
   > Reverses 5 notes in Violin I, from bar 1, beat 2 to bar 2, beat 3.
   >
   > Violin I and Violin II would clash on 5 notes, from bar 1, beat 2 to bar 2, beat 3.
   >
   > This needs Bo to accept. The new clashes would then be agreed differences.

9. Press "Propose".
10. **As Bo,** you'll now see the score "As it would be with Ann's proposal", and read "By accepting, you agree to differ on 5 notes." Press "Accept". You'll read "Everyone has accepted, so it's in the score."

The slur is now in Ann's part, in both windows. Theme's card still says "No clashes", and adds "Violin I and Violin II agreed to differ on 5 notes, from bar 1, beat 2 to bar 2, beat 3." Ctrl-C stops the server, and what you saved stays in the folder data/.

## Using it
- **Bowing.** Pick a note, and slur or mark it. The keys are the arrows, D for down-bow, U for up-bow, S to slur and X to unslur.
- **Settling a clash.** "Match" drafts the bowings that bring the others along with one player. "Agree to differ" keeps a clash on purpose, for as long as those notes go opposite ways.
- **Answering.** The players whom a proposal needs find it on their first screen, and accept, decline or rework it. Nobody is sent mail about it.
- **Accepting several.** When two or more of a piece's proposals need you, a button such as "Accept all 3" says what each would do, and then accepts them, oldest first.
- **Typing.** A part can have dots, triplets, rests and ties, as in `4. 8 8t*3 r4 | 2~8 8 4`, and the typing screen explains each sign. Before a retyping is saved, that screen says how many notes would lose a slur or mark, and how many agreed differences would end, and with whom.

| Type | For |
|-|-|
| `\|: 4*4 :\|` | A repeat. The first can leave out its `\|:`, and then goes back to the start |
| `:\|:` | The end of one repeat, and the start of the next |
| `\|: 4*4 [1 1 :\| [2 2 2` | A repeat with a first ending and a second |

A sign takes no time and may stand inside a bar, and bars are numbered as they're written. The bow is followed in the order of playing, and each time through has its own clashes and agreements. A note whose two times differ has two signs, numbered 1 and 2. The piece's screen warns if two parts' repeats differ.

A tuplet's bracket closes once its notes and rests add up to a plain length, but never on its first one if the next is of the same tuplet. So `8.t 16t 8t` has one bracket. Typing doesn't always show where a group ends, and one such as `8t 16t 8.t` still gets two.

NOTES.md has the rules that must always hold, and the finer ones that this page leaves out.

## Known limits
- "Accept all" can undercount what's in the score. If another player's acceptance adopts a proposal at nearly the same moment, it may say that the proposal "no longer needs you".
- A reason of over 300 characters still blocks a draft after its field has gone, as it does once the draft affects nobody else.
- Once a proposer has left, a player who has accepted has no "Decline" button. They can withdraw the proposal, but can't say why.
- "Rework" replaces your draft without a warning, and keeps that draft's reason. Undo can't bring it back after "Propose" or "Discard".
- Bowings stay at their bar and beat. So typing in a forgotten bar puts the later ones on other music, with no warning.
- A part's earlier lengths can't be got back, and saving an empty box erases the part without asking.
- The history doesn't say which of a player's proposals was answered. Nor does it record a change of the first bar's number, after which its older lines name the wrong bars.
- A passage says "No clashes" even if some of its players haven't typed their parts yet.
- A quartet whose leader is gone, or whose leader's account is disabled, can't get another. Nobody can then mark a passage, or adopt a proposal that needs the leader.

## How sure each rule is
Some rules are *proved*, which means that the compiler has shown them to hold for every possible score. The rest are *tested*, which means that they've been tried on many examples.

It's proved that the app follows your bow correctly through slurs, marks and repeats, and that it finds every stroke that a change reverses and every clash. It's proved that nobody's part changes without their consent, that nobody can accept for you, and that a difference isn't counted as a clash while it's agreed. It's only tested that each length you type is read as the right one, and that the screen, the history and the paper show the right things. The lists below say all of this exactly, with the exceptions.

A *change* is some slurs, marks or differences to agree, and its *trace* is the list of all that it would do. A note is known by the moment at which it starts, as written. Its *times* are the first and second time through a repeat.

**Proved, for every score and change:**
- No length is rounded. When a part is read, each note and rest starts at the sum of the lengths before it. In every part, each note starts later than the one before.
- Every note is played once, and again if it's in a repeat and not in its first ending. The second time comes after the repeat's end, and before anything that's written later. No repeat is empty or inside another, and no slur leads into a second ending.
- In that order, strokes alternate from a down-bow. A mark sets the direction on both times, and a slur keeps it only when its two notes are played one after the other.
- A passage has exactly the moments from its first beat through its last, and the players who were chosen.
- A clash is found exactly where two notes start at the same moment, in a passage that both players share, and go opposite ways on a time that hasn't been agreed. First times are compared with first, and second with second. So an agreed difference is never found as a clash, and never hides one on the other time.
- A change puts each slur or mark on the note that it names, except for a slur onto the first note or into a second ending. It leaves the other notes, the rhythm and the repeats alone.
- A trace lists exactly the slurs and marks that the change alters, the notes that it reverses, on either time and however far off, and the clashes that it makes and clears.
- If the score moves on and a proposal's trace stays the same, it still adds and removes the same slurs and marks.
- Adopting a change agrees just the new clashes in its trace, and the old ones that it asked to keep. It hides no other clash, and leaves none that wasn't there before. It ends just the agreements whose notes it makes match.
- A change asks everyone whose part it alters, and both players of each difference that it would agree. If it reverses a stroke in a passage, it also asks each of that passage's players who starts a note there. It asks nobody else.
- A piece that an earlier release saved keeps exactly the agreements whose notes are there and go opposite ways.

**Proved of each proposal or acceptance that the server gets.** "Accept all" sends one acceptance for each proposal.
- It counts only in the player's own name, and only for the trace that their page sent with it. A declined proposal can't be accepted.
- A proposal is adopted exactly when every player whom it asks has accepted that very trace, and is still in their seat.
- An acceptance adds one line to the piece's history, unless it only repeats the player's earlier one and adopts nothing.

**Proved of every save,** including any that later code makes. The server also checks these as it saves. A player consents by making the change themselves, or by having accepted a proposal that nobody has declined and that gives exactly the new score.
- Nobody's part changes, no stroke in a shared passage is reversed on either time, and no difference is agreed, without the consent of the players concerned. The exception is retyping one's own part to a new rhythm or new repeats, which may reverse its strokes.
- Retyping keeps a mark exactly when a note still starts at its moment. It keeps a slur exactly when that's true of both ends, and no new note or `[2` comes between them. It adds none.
- A retyping that takes off slurs or marks, or ends agreements, adds a line to the history, made from lists of exactly those. That includes an agreement that no passage covers. The check and the save put the lists into words with the same code, so the words are only tested.
- An agreement hides a difference only if the two notes have gone opposite ways ever since it was agreed. For one that an earlier release saved, that counts from the upgrade.
- An agreement ends only by something that one of its two players does or accepts. While its notes go opposite ways, it only ends if one of them reopens it.
- Once a change to the score has made an acceptance lapse, no later change brings it back, even if the score goes back to how it was.
- Nobody accepts or declines for someone else, not even the leader, and only a player whom a proposal asks can decline it. It stays until it's adopted or its proposer withdraws it, or anyone does once they've left.
- A shelved piece isn't changed, except that the leader can bring it back.
- Only a quartet's players change its music, only its leader marks passages, and nobody is put in a seat by someone else or takes a second one.
- The meter only changes while the score has no notes, rests or passages.
- No piece is deleted or moved to another quartet, and no line of its history is altered or removed.

**Proved of privacy:** someone outside the quartet who asks for a piece's score, proposals or history learns nothing of its score or proposals, even from a refusal. That they can't read the history's own lines is only tested.

The proofs trust Stet's store to keep what it's given, and say nothing of a call that crashes, or of data that another program saved. They judge one save at a time, by the passages and seats as they are then. So they don't stop a player from shedding bowings by retyping twice, or the leader from first removing a passage or a player. The owner allows both.

**Only tested:**
- That a valid request goes through and is saved, since a server that refused everything would keep the rules too.
- That each typed word is read as the right length, rest, tie or repeat sign, that wrong signs are refused, and that the part which was read is the one that's saved.
- That a part is bowed as if it were written out. The strokes, traces and agreements are compared with a plain model that keeps time in fractions and writes each repeat out.
- What each line of the history says, and that repeating an acceptance adds none.
- That no other request tells an outsider anything of a quartet's parts, passages, proposals, comments or reasons for declining. The compiler does check that only three of the server's functions can open a quartet's data.
- That the rest of an earlier release's piece is read as it was saved, and that none of its lapsed acceptances counts again.
- That taking a seat needs its link, and that a quartet with pieces or other players can't be deleted.
- Stale screens, answers that cross, lost replies, restarts, and the largest pieces.
- Everything in the page, including "Match", the warning about repeats, what the typing screen says would end, where passages and tuplets are drawn, and what "Accept all" sends, counts and reports.
- That each line of the score fits the window, and upright A4 or US Letter. That's only tried in Chromium.
- That a player is shown the trace that their page sends. "Accept" draws it. "Accept all" only puts it in words.

## The code
These commands check it. The tests need Node 22.15 or later.

    stet test             # checks the code and runs its tests
    stet test --scripts   # also runs the built server, and prints from Chromium
    stet prove            # proves the claims

- share/ has the music, which the page and the server both run. Read rhythm, repeats, bowing, score, change and retyping.stet, in that order.
- src/ has the server. state.stet has the saved data and the rules about a save, and rules.stet has their checks. access.stet says who may see what, and piece.stet has the consent and the upgrade of older pieces. privacy.stet, and the proofs/ folders in src/ and share/, only hold proofs.
- site/ has the page, which starts in site/src/app.stet. "Match" is in site/src/matching.stet, and site/src/drawing/ engraves the score as SVG.
- The .tests files are the tests. Most of those in src/ are *scenes*, which run the real page against the real server, and each file is named for its subject. They share src/ensemble.tests, and src/readme.tests plays the example above.

After changing a saved type, run `stet accept`. After editing share/wording.stet, run `stet prove --thorough --fresh`, since even a change of words can break the proofs about a save. The top of that file says more.

test/printing.py turns Chromium's sandbox off if it's run as root, where Chromium won't start with one, or if STET_NO_BROWSER_SANDBOX is 1. A page that exploited Chromium would then have your permissions, so the script only opens the server that it started.

The page uses Stet's look, dialogs, menus, tabs, toasts, tooltips, shortcuts and undo. It leaves extra/zoomable, since the score is broken into lines to fit the window, and extra/panes, since the panel has to go above and below the score on a phone. It leaves `CodeField`, since a part has no lines or syntax to color, and `MultiSelect`, since four checkboxes show every player at once. It has no table.

Anyone can join, unless share/joining.stet says otherwise. Staff can invite and disable members, and admins give roles and can demote or disable each other. Neither sees any quartet's music.

## Putting it online
Stet's pages are experimental.

For a hosting service, run `stet release --verify --target x86_64-linux-gnu` and then `stet deploy docker`, which adds a Dockerfile and out/backup. Ship everything in out/, and give it these settings. `stet doc DEPLOY BACKUPS` has the rest.
- HOST=0.0.0.0 serves other machines, and PORT is 8080 by default. HOSTS lists the names that people call it by, separated by commas, such as notes.example.com or a router's nas.lan or nas.fritz.box. The server refuses any other, apart from an address or a local name such as localhost.
- STET_BEHIND_PROXY=https says that a proxy in front of it handles TLS. With no proxy, as on a local network, set it to `none`. Passwords and cookies then travel unencrypted.
- DATA is the folder that it saves in, which has to be on a disk that lasts. After the first start, set DATA_THERE=1, so that it won't start empty if that disk is missing. Back it up with `out/backup --from FOLDER --to NEW_FOLDER`, and never with cp. Do that before each upgrade too, since an earlier release may not start on a later one's data. One from before repeats won't, so going back to it takes that backup.
- ADMIN_EMAIL and ADMIN_PASSWORD add an admin. Use an address that's yours, since its mail can reset the password. If no admin can sign in, a new address adds another.
- **There's no storage quota, and anyone can join, so a stranger could fill the server.** All the data is held in memory, and one script can add several MB a second. To admit people only by invitation, set `anyone_may_join` to false in share/joining.stet before you make the release. An admin or staff member then invites each player at /people, and the player chooses a password by a mailed link. A seat's link alone no longer gets anyone an account. Accounts that were made earlier still work until they're disabled there.
- Nobody can join until mail is set up. SMTP is the mail relay's HOST:PORT, and SMTP_LOGIN is user:password@HOST if it needs a login. MAIL_FROM is the sender's address, and SITE_URL is where a mail's links lead.
