// A change and its consequences in words, to go with the drawing.
import ../../share/change { Trace }
import ../../share/rhythm { Bars }
import ../../share/wording

pub view Edits(sentences: List<Text>) {
  <ul class="edits">
    for sentence in sentences { <li>{sentence}</li> }
  </ul>
}

pub view Consequences(trace: Trace, bars: Bars) {
  if trace.edits.is_empty() { return }

  <ul class="facts">
    for fact in wording.reversals(trace, bars) { <li class="is-reversed">{fact}</li> }
    if trace.reversals.is_empty() { <li>"Reverses no stroke."</li> }
    for fact in wording.differences(trace.new_clashes, "would clash", bars) {
      <li class="is-clash">{fact}</li>
    }
    if trace.new_clashes.is_empty() { <li class="is-agreed">"Makes no new clash."</li> }
    if not trace.cleared_clashes.is_empty() {
      <li class="is-agreed">
        "Clears {wording.counted(trace.cleared_clashes.map(it => it.time), "clash", "clashes")}."
      </li>
    }
  </ul>
}
