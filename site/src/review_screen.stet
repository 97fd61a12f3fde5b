// What the checklist's history says about its lines.
import locale
import ../../src/checklists
import ../../src/record { Record }
import ../../src/review
import ./findings { Findings }
import ./layout { ChecklistLayout }
import ./line_actions { BringBackButton }
import ./ranking_table { RankingTable }
import ./record_parts { LineLink, Legend }

view ReviewScreen(id: Text) at "/checklists/{id}/review" in ChecklistLayout {
  live checklist = await Server.checklists.summary(id)
  live found = await Server.review.whole_list(id)

  <title>"Review · {@checklist.name}"</title>
  <header>
    <hgroup>
      <h1>"Review"</h1>
      <p>"Which lines earn their place, and which could make room for others."</p>
    </hgroup>
  </header>
  <dl class="stats">
    <div><dt>"Completed runs"</dt><dd>{@found.completed_runs.with_commas()}</dd></div>
    <div><dt>"Problems caught"</dt><dd>{@found.catches.with_commas()}</dd></div>
    <div><dt>"Slipped through"</dt><dd>{@found.mistakes.with_commas()}</dd></div>
    <div><dt>"Lines in use"</dt><dd>"{@checklist.line_count} of {@checklist.max_lines}"</dd></div>
  </dl>
  <section>
    <h2>"Worth a look"</h2>
    <Findings id={id} found={@found} is_owner={@checklist.is_owner}/>
  </section>
  <section>
    <header><h2>"Ranked by catches"</h2> <Legend/></header>
    <RankingTable id={id} ranking={@found.ranking}/>
  </section>
  if not @found.retired.is_empty() {
    <section>
      <h2>"Retired lines"</h2>
      <ul class="list retired">
        for record in @found.retired {
          <RetiredRow id={id} record={record} is_owner={@checklist.is_owner}/>
        }
      </ul>
    </section>
  }
}

view RetiredRow(id: Text, record: Record, is_owner: Bool) {
  <li>
    <div class="words">
      <LineLink id={id} record={record}/>
      <small class="muted">
        "Retired {locale.moment_date(record.since)} · "
        "{record.catches.with_noun("catch", "catches")} in {record.runs.with_noun("run", "runs")}"
      </small>
    </div>
    if is_owner { <BringBackButton id={id} record={record}/> }
  </li>
}
