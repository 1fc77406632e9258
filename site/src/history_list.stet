// What has happened to a piece, newest first.
import widgets/relative_time { RelativeTime }
import ../../src/history

pub view HistoryList(piece_id: Text) {
  live entries = Server.history.recent(piece_id)

  <ol class="history">
    for i, entry in (@entries else []) key i {
      <li>
        <p>{entry.sentence}</p>
        for detail in entry.details { <p class="muted">{detail}</p> }
        <RelativeTime class="muted" at={entry.at} is_past={true}/>
      </li>
    }
  </ol>
}
