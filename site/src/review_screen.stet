// What the checklist's history says about its lines.
import ../../src/checklists
import ../../src/review
import ./layout { ChecklistLayout }
import ./ranking_table { RankingTable }
import ./record_parts { Legend }

view ReviewScreen(id: Text) at "/checklists/{id}/review" in ChecklistLayout {
  live checklist = await Server.checklists.summary(id)
  live found = await Server.review.whole_list(id)

  <title>"Review · {@checklist.name}"</title>
  <header>
    <hgroup>
      <h1>"Review"</h1>
      <p>"Which lines earn their place, and which could make room for others."</p>
    </hgroup>
  </header>
  <dl class="stats">
    <div><dt>"Completed runs"</dt><dd>{@found.completed_runs.with_commas()}</dd></div>
    <div><dt>"Problems caught"</dt><dd>{@found.catches.with_commas()}</dd></div>
    <div><dt>"Slipped through"</dt><dd>{@found.mistakes.with_commas()}</dd></div>
    <div><dt>"Lines in use"</dt><dd>"{@checklist.line_count} of {@checklist.max_lines}"</dd></div>
  </dl>
  <section>
    <header><h2>"Ranked by catches"</h2> <Legend/></header>
    <RankingTable id={id} ranking={@found.ranking}/>
  </section>
}
