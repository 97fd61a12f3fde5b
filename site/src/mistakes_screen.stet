// The mistakes that have slipped through, newest first.
import extra/data_table/pagination { Pagination }
import widgets/tabs
import ../../src/checklists
import ../../src/mistakes
import ./layout { ChecklistLayout }
import ./mistake_row { MistakeRow }
import ./parts { EmptyState }
import ./report_dialogs { ReportButton }

view MistakesScreen(
  id: Text,
  edit only_gaps: Bool = false,
  edit page: Int = 1,
) at "/checklists/{id}/mistakes" in ChecklistLayout {
  live checklist = await Server.checklists.summary(id)
  live found = await Server.mistakes.list(id, @only_gaps, @page)

  <title>"Mistakes · {@checklist.name}"</title>
  <header>
    <hgroup>
      <h1>"Mistakes"</h1>
      <p>"What got past the checklist. Each report shows where the list needs work."</p>
    </hgroup>
    <ReportButton id={id} class="primary"/>
  </header>
  <div>
    <tabs.Tabs
      id="mistakes"
      aria-label="Which mistakes"
      items={[false, true]}
      selected={@only_gaps}
      on.select={(@only_gaps, @page) = (value, 1)}
    >
      view label(is_gaps) {
        if is_gaps { "Gaps ({@found.gaps})" } else { "All ({@found.total})" }
      }
    </tabs.Tabs>
    <tabs.Panel id="mistakes">
      if @found.items.is_empty() {
        <EmptyState title={if @only_gaps { "No known gaps" } else { "No mistakes reported" }}>
          "When something goes wrong after a delivery, report it here, however small."
        </EmptyState>
      }
      <ul class="list" tabindex="-1">
        for mistake in @found.items {
          <MistakeRow id={id} mistake={mistake} is_owner={@checklist.is_owner}/>
        }
      </ul>
    </tabs.Panel>
  </div>
  if @found.page_count > 1 {
    <Pagination page={@found.page} page_count={@found.page_count} on.change={@page = value}/>
  }
}
