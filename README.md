# Bowings

A bowing planner for a string quartet whose players practice in different cities. Each types in a short part as note lengths, and the leader marks the passages where players should match. Anyone can then try a slur or a mark on the score. The app draws every later stroke that it reverses and every clash that it makes, and asks just the players it affects to accept or decline.

    stet run --watch    # serves it at http://127.0.0.1:8081, and prints the codes that it would mail
    stet test           # checks the code and runs its tests, which need Node 22.15 or later
    stet prove          # proves the claims

## Using it
1. Create an account, start a quartet, and send the other three the links to their seats.
2. Add a piece. Each player types their part, as in `4. 8 8t*3 r4 | 2~8 8 4`. That screen explains the signs, and those for repeats are below. Before a retyping is saved, it says how many agreed differences would end, and with whom.
3. The leader marks the shared passages, and their clashes are drawn.
4. Pick a note, and slur or mark it. The keys are the arrows, D for down-bow, U for up-bow, S to slur and X to unslur. "Match" drafts the bowings that bring the others along, and "Agree to differ" keeps a clash on purpose, for as long as those notes go opposite ways.
5. Propose the draft. The players it needs find it on their first screen, and accept, decline or rework it. Nobody is sent mail about it.
6. When two or more of a piece's proposals need you, a button above them, such as "Accept all 3", lists what each would do, with every slur and mark that would come or go in your own part, and then accepts them, oldest first. If adopting one changes what another would do, that one is left for you to look at again.

| Type | For |
|-|-|
| `\|: 4*4 :\|` | A repeat. The first can leave out its `\|:`, and then goes back to the start |
| `:\|:` | The end of one repeat, and the start of the next |
| `\|: 4*4 [1 1 :\| [2 2 2` | A repeat with a first ending and a second |

A sign takes no time and may stand inside a bar, and bars are numbered as they're written. The bow is followed in the order of playing, and each time through has its own clashes and agreements. A note whose two times differ has two signs, numbered 1 and 2. The piece's screen warns if two parts' repeats differ.

A tuplet's bracket closes once its notes and rests add up to a plain length, but never on its first one if the next is of the same tuplet. So `8.t 16t 8t` has one bracket. Typing doesn't always show where a group ends, and one such as `8t 16t 8.t` still gets two.

NOTES.md has the rules, who may do what, and what the owner has settled.

## How sure each rule is
A *change* is some slurs, marks or differences to agree, and its *trace* is the list of all that it would do. A note is known by the moment at which it starts, as written. Its *times* are the first and second time through a repeat.

**Proved, for every score and change:**
- No length is rounded. When a part is read, each note and rest starts at the sum of the lengths before it. In every part, each note starts later than the one before.
- Every note is played once, and again if it's in a repeat and not in its first ending. The second time comes after the repeat's end, and before anything that's written later. No repeat is empty or inside another, and no slur leads into a second ending.
- In that order, strokes alternate from a down-bow. A mark sets the direction on both times, and a slur keeps it only when its two notes are played one after the other.
- A passage has exactly the moments from its first beat through its last, and the players who were chosen.
- A clash is found exactly where two notes start at the same moment, in a passage that both players share, and go opposite ways on a time that hasn't been agreed. First times are compared with first, and second with second. So an agreed difference is never found as a clash, and never hides one on the other time.
- A change puts each slur or mark on the note that it names, except for a slur onto the first note or into a second ending. It leaves the other notes, the rhythm and the repeats alone.
- A trace lists exactly the slurs and marks that the change alters, the notes that it reverses, on either time and however far off, and the clashes that it makes and clears.
- If the score moves on and a proposal's trace stays the same, it still adds and removes the same slurs and marks.
- Adopting a change agrees just the new clashes in its trace, and the old ones that it asked to keep. It hides no other clash, and leaves none that wasn't there before. It ends just the agreements whose notes it makes match.
- A change asks everyone whose part it alters, and both players of each difference that it would agree. If it reverses a stroke in a passage, it also asks each of that passage's players who starts a note there. It asks nobody else.
- A piece that an earlier release saved keeps exactly the agreements whose notes are there and go opposite ways.

**Proved of each proposal or acceptance that the server gets.** "Accept all" sends one acceptance for each proposal.
- It counts only in the player's own name, and only for the trace that their page sent with it. A declined proposal can't be accepted.
- A proposal is adopted exactly when every player whom it asks has accepted that very trace, and is still in their seat.
- An acceptance adds one line to the piece's history, unless it only repeats the player's earlier one and adopts nothing.

**Proved of every save,** including any that later code makes. The server also checks these as it saves. A player consents by making the change themselves, or by having accepted a proposal that nobody has declined and that gives exactly the new score.
- Nobody's part changes, no stroke in a shared passage is reversed on either time, and no difference is agreed, without the consent of the players concerned. The exception is retyping one's own part to a new rhythm or new repeats, which may reverse its strokes.
- Retyping keeps a mark exactly when a note still starts at its moment. It keeps a slur exactly when that's true of both ends, and no new note or `[2` comes between them. It adds none. So bowings stay at their bar and beat, and don't follow the music if a bar is typed in before them.
- A retyping that takes off slurs or marks, or ends agreements, adds a line to the history, made from lists of exactly those. That includes an agreement that no passage covers. Putting the lists into words is only tested.
- An agreement hides a difference only if the two notes have gone opposite ways ever since it was agreed. For one that an earlier release saved, that counts from the upgrade.
- An agreement ends only by something that one of its two players does or accepts. While its notes go opposite ways, it only ends if one of them reopens it.
- Once a change to the score has made an acceptance lapse, no later change brings it back, even if the score goes back to how it was.
- Nobody accepts or declines for someone else, not even the leader, and only a player whom a proposal asks can decline it. It stays until it's adopted or its proposer withdraws it, or anyone does once they've left.
- A shelved piece isn't changed, except that the leader can bring it back.
- Only a quartet's players change its music, only its leader marks passages, and nobody is put in a seat by someone else or takes a second one.
- The meter only changes while the score has no notes, rests or passages.
- No piece is deleted or moved to another quartet, and no line of its history is altered or removed.

**Proved of privacy:** someone outside the quartet who asks for a piece's score, proposals or history learns nothing of its score or proposals, even from a refusal. That they can't read the history's own lines is only tested.

The proofs trust Stet's store to keep what it's given, and say nothing of a call that crashes, or of data that another program saved. They judge one save at a time, by the passages and seats as they are then. So they don't stop a player from shedding bowings by retyping twice, or the leader from first removing a passage or a player. The owner allows both.

**Only tested:**
- That a valid request goes through and is saved, since a server that refused everything would keep the rules too.
- That each typed word is read as the right length, rest, tie or repeat sign, that wrong signs are refused, and that the part which was read is the one that's saved.
- That a part is bowed as if it were written out. The strokes, traces and agreements are compared with a plain model that keeps time in fractions and writes each repeat out.
- What each line of the history says, and that repeating an acceptance adds none.
- That no other request tells an outsider anything of a quartet's parts, passages, proposals, comments or reasons for declining. The compiler does check that only three of the server's functions can open a quartet's data.
- That the rest of an earlier release's piece is read as it was saved, and that none of its lapsed acceptances counts again.
- That taking a seat needs its link, and that a quartet with pieces or other players can't be deleted.
- Stale screens, answers that cross, lost replies, restarts, and the largest pieces.
- Everything in the page, including "Match", the warning about repeats, what the typing screen says would end, where passages and tuplets are drawn, and what "Accept all" sends, counts and reports.
- That each line of the score fits the window, and upright A4 or US Letter. That's only tried in Chromium.
- That a player is shown the trace that their page sends. "Accept" draws it. "Accept all" only puts it in words. Those name every slur and mark that changes in the player's own part, and give just a count if more than three do in another.

REVIEWS.md has the bugs that a review has found, and says which still stand.

## The code
- share/ is the music, which the page and the server both run. Read rhythm, repeats, bowing, score and change.stet, in that order.
- src/ is the server. state.stet and rules.stet have the saved data and its rules, access.stet says who may see what, and piece.stet has the consent and the upgrade of older pieces. privacy.stet, and the proofs/ folders in src/ and share/, only hold proofs.
- site/ is the page, which starts in site/src/app.stet. site/src/drawing/ engraves the score as SVG.
- The .tests files are the tests, and `stet test --scripts` also runs the built server, and prints from Chromium. After changing a saved type, run `stet accept`.

The page uses Stet's look, dialogs, menus, tabs, toasts, tooltips, shortcuts and undo. It leaves extra/zoomable, since the score is broken into lines to fit the window, and extra/panes, since the panel has to go above and below the score on a phone. It leaves `CodeField`, since a part has no lines or syntax to color, and `MultiSelect`, since four checkboxes show every player at once. It has no table.

Anyone can join, unless share/joining.stet says otherwise. Staff can invite and disable members, and admins give roles and can demote or disable each other. Neither sees any quartet's music.

## Putting it online
Stet's pages are experimental.

For a hosting service, run `stet release --verify --target x86_64-linux-gnu` and then `stet deploy docker`, which adds a Dockerfile and out/backup. Ship everything in out/, and give it these settings. `stet doc DEPLOY BACKUPS` has the rest.
- HOST=0.0.0.0 serves other machines, and PORT is 8080 by default. HOSTS lists the names that people call it by, separated by commas, such as notes.example.com or a router's nas.lan or nas.fritz.box. The server refuses any other, apart from an address or a local name such as localhost.
- STET_BEHIND_PROXY=https says that a proxy in front of it handles TLS. With no proxy, as on a local network, set it to `none`. Passwords and cookies then travel unencrypted.
- DATA is the folder that it saves in, which has to be on a disk that lasts. After the first start, set DATA_THERE=1, so that it won't start empty if that disk is missing. Back it up with `out/backup --from FOLDER --to NEW_FOLDER`, and never with cp. Do that before each upgrade too, since an earlier release may not start on a later one's data. One from before repeats won't, so going back to it takes that backup.
- ADMIN_EMAIL and ADMIN_PASSWORD add an admin. Use an address that's yours, since its mail can reset the password. If no admin can sign in, a new address adds another.
- **There's no storage quota, and anyone can join, so a stranger could fill the server.** All the data is held in memory, and one script can add several MB a second. To admit people only by invitation, set `anyone_may_join` to false in share/joining.stet before you make the release. An admin or staff member then invites each player at /people, and the player chooses a password by a mailed link. A seat's link alone no longer gets anyone an account. Accounts that were made earlier still work until they're disabled there.
- Nobody can join until mail is set up. SMTP is the mail relay's HOST:PORT, and SMTP_LOGIN is user:password@HOST if it needs a login. MAIL_FROM is the sender's address, and SITE_URL is where a mail's links lead.
