// One of a person's tables, as the home screen lists it.
import widgets/relative_time
import ../../src/tables { Summary }
import ./wording { list_of }

pub view TableCard(summary: Summary) {
  <a class="card table-card" class.awaited={summary.is_my_move} href="/tables/{summary.code}">
    <b class="company">
      if summary.others.is_empty() { "Just you so far" } else { "With {list_of(summary.others)}" }
    </b>
    <span class="row">
      <span class="state">{state_of(summary)}</span>
      if summary.is_my_move { <span class="badge primary">"Your move"</span> }
    </span>
    <small class="muted">
      "{summary.code} · "
      <relative_time.RelativeTime at={summary.moved_at} is_past={true}/>
    </small>
  </a>
}

fn state_of(summary: Summary) -> Text {
  match summary.phase {
    :gathering => "Gathering"
    :tying(_) | :betting(_) => "Rope {summary.ropes_played + 1} of {summary.length}"
    :between_ropes => "{summary.ropes_played} of {summary.length} ropes played"
    :over => "Finished"
  }
}
