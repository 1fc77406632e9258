// What a visitor sees: the sign-in form, beside a score that they can try without an account.
import icons { Icon }
import router
import ../../share/bowing { Part, TypedPart, empty_part }
import ../../share/change { Change, Rebowing }
import ../../share/notation
import ../../share/rhythm { Bars, whole_note }
import ../../share/score { Passage, Score }
import ../../share/seats { Seat }
import ./bowing_editor { BowingEditor, Pencil }
import ./sign_in { SignInForm }
import ./trace_summary { Consequences }
import ./window_width

const violins: List<Seat> = [:first_violin, :second_violin]

fn part(typed: TypedPart) -> Part { notation.read_part(typed, Bars {}).part }

fn example() -> Score {
  Score {
    parts: [part("8*4 4 4 | 4 8 8 2"), part("2 2 | 4 8 8 2"), empty_part, empty_part],
    passages: [
      Passage { id: "1", name: "Together", start: whole_note, end: 2 * whole_note, seats: violins },
    ],
  }
}

const first_slur = Change {
  rebowings: [Rebowing { seat: :first_violin, start: whole_note / 8, bow: :slurred }],
}

pub view Welcome() {
  var pencil = Pencil { change: first_slur }
  live score = example()

  <main class="welcome">
    <hgroup>
      <h1><Icon name={icons.music_4}/>"Bowings"</h1>
      <p>
        "Agree on your quartet's bowings before you meet. Try a slur, see every stroke that it turns round, and ask just the players it affects."
      </p>
    </hgroup>
    <div class="stack entrance">
      if router.segments().first() == "join" {
        <p class="alert">"Sign in or create an account, and you can take your seat."</p>
      }
      <SignInForm/>
    </div>
    <section class="paper stack" aria-label="An example to try">
      <BowingEditor
        score={@score}
        bars={Bars {}}
        seats={violins}
        width={window_width.in_example}
        pencil={edit @pencil}
      />
      <Consequences trace={@pencil.change.trace(@score)} bars={Bars {}}/>
    </section>
  </main>
}
