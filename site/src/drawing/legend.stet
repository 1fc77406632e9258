// The key to a drawn score.
import /share/repeats { Time }
import ./glyphs { bow_sign, sign_y }
import ./staff_view { TimeNumber }

pub view Legend(has_repeats: Bool) {
  <ul class="score legend" aria-label="Key">
    <Entry label="Down-bow"><path class="sign" d={bow_sign(:down, 0.0)}/></Entry>
    <Entry label="Up-bow"><path class="sign" d={bow_sign(:up, 0.0)}/></Entry>
    <Entry label="Marked"><path class="sign marked" d={bow_sign(:down, 0.0)}/></Entry>
    if has_repeats {
      for time in Time.all {
        <Entry label={if time is :first { "First time" } else { "Second time" }}>
          <path class="sign" d={bow_sign(:down, -3.0)}/>
          <TimeNumber time={time} x={0.0} y={sign_y}/>
        </Entry>
      }
    }
    <Entry label="Reversed by the change">
      <circle class="ribbon" cy={sign_y} r="11"/>
      <path class="key-reversed" d={bow_sign(:up, 0.0)}/>
    </Entry>
    <Entry label="Clash"><circle class="key-clash" cy={sign_y} r="9"/></Entry>
    <Entry label="New clash">
      <circle class="key-clash" cy={sign_y} r="9" stroke-width="2.6"/>
    </Entry>
    <Entry label="Agreed difference"><circle class="key-agreed" cy={sign_y} r="9"/></Entry>
  </ul>
}

view Entry(label: Str, children: view()) {
  <li><svg viewBox="-12 2 24 24" aria-hidden="true">children()</svg>{label}</li>
}
