# Bowings

A bowing planner for a string quartet whose players practice in different cities. Each types in a short part as note lengths, and the leader marks the passages where players should match. Anyone can then try a slur or a mark on the score. The app draws every later stroke that it reverses and every clash that it makes, and asks just the players it affects to accept or decline.

    stet run --watch    # serves it at http://127.0.0.1:8081, and prints the codes that it would mail
    stet test           # checks the code and runs its tests, which need Node 22.15 or later
    stet prove          # proves the claims

## Using it
1. Create an account, start a quartet, and send the other three the links to their seats.
2. Add a piece. Each player types their part, as in `4. 8 8t*3 r4 | 2~8 8 4`. That screen explains the signs.
3. The leader marks the shared passages, and their clashes are drawn.
4. Pick a note, and slur or mark it. The keys are the arrows, D for down-bow, U for up-bow, S to slur and X to unslur. "Match" drafts the bowings that bring the others along, and "Agree to differ" keeps a clash on purpose.
5. Propose the draft. The players it needs find it on their first screen, and accept, decline or rework it. Nobody is sent mail about it.

NOTES.md has the rules, who may do what, and the questions that the brief left open.

## How sure each rule is
**Proved, for every score and change:**
- Every length that can be written is a whole number of ticks, so nothing is rounded.
- Strokes alternate from a down-bow, a slur keeps the direction, and a mark sets it.
- A clash is found exactly where two notes start on the same tick, in a passage that both players share, go opposite ways, and haven't been agreed. So an agreed difference is never found as a clash.
- A change's trace has every note that it reverses, however far on, and no other. Its new clashes are exactly those that weren't there before.
- A change asks everyone whose part it alters, both players of each difference that it would agree, and everyone with a note in a passage where it reverses a stroke. That it asks nobody else is only tested.
- Accepting adopts a proposal exactly when every other player who is asked has accepted those very terms and still has their seat. So it changes nobody's part without their consent. Adopting alters no rhythm, and leaves no clash that wasn't there before.
- No mutation rewrites a piece's history.

**Checked on every save,** by `State.rules`, which refuses a change that breaks one. These aren't proved for each mutation:
- Nobody's part changes, no shared passage is rebowed, and no difference is agreed, without the consent of the players concerned. Retyping one's own note lengths needs nobody else's.
- Nobody accepts for someone else, and only one of its two players reopens an agreement.
- Only a quartet's players change its music, only its leader marks passages, and nobody is put in a seat by someone else.

**Only tested:**
- Reading typed lengths and a passage's bars and beats, and that a draft's slurs and marks land on the right notes. The tracing is also compared with a plain model that keeps time in fractions.
- That outsiders see nothing of a quartet. Its rows are private, and the compiler checks that only three functions can open them.
- Stale screens, answers that cross, lost replies, restarts, and the largest piece.
- Everything in the page, including the drawing, the wording and "Match".

## The code
- share/ is the music, which the page and the server both run. Read rhythm, bowing, score and change.stet, in that order.
- src/ is the server. state.stet and rules.stet have the saved data and its rules, access.stet says who may see what, and piece.stet has the consent.
- site/ is the page, which starts in site/src/app.stet. site/src/drawing/ engraves the score as SVG.
- The .tests files are the tests, and `stet test --scripts` also runs the built server. After changing a saved type, run `stet accept`.

The page uses Stet's look, dialogs, menus, tabs, toasts, tooltips, shortcuts and undo. It leaves extra/zoomable, since the score is broken into lines to fit the window, and extra/panes, since the panel has to go above and below the score on a phone. It leaves `CodeField`, since a part has no lines or syntax to color, and `MultiSelect`, since four checkboxes show every player at once. It has no table.

Anyone can join, unless share/joining.stet says otherwise. Staff can invite and disable members, and admins give roles and can demote or disable each other. Neither sees any quartet's music.

## Putting it online
Stet's pages are experimental.

For a hosting service, run `stet release --verify --target x86_64-linux-gnu` and then `stet deploy docker`, which adds a Dockerfile and out/backup. Ship everything in out/, and give it these settings. `stet doc DEPLOY BACKUPS` has the rest.
- HOST=0.0.0.0 serves other machines, and PORT is 8080 by default. HOSTS lists the names that people call it by, separated by commas, such as notes.example.com or a router's nas.lan or nas.fritz.box. The server refuses any other, apart from an address or a local name such as localhost.
- STET_BEHIND_PROXY=https says that a proxy in front of it handles TLS. With no proxy, as on a local network, set it to `none`. Passwords and cookies then travel unencrypted.
- DATA is the folder that it saves in, which has to be on a disk that lasts. After the first start, set DATA_THERE=1, so that it won't start empty if that disk is missing. Back it up with `out/backup --from FOLDER --to NEW_FOLDER`, and never with cp.
- ADMIN_EMAIL and ADMIN_PASSWORD add an admin. Use an address that's yours, since its mail can reset the password. If no admin can sign in, a new address adds another.
- Nobody can join until mail is set up. SMTP is the mail relay's HOST:PORT, and SMTP_LOGIN is user:password@HOST if it needs a login. MAIL_FROM is the sender's address, and SITE_URL is where a mail's links lead.
