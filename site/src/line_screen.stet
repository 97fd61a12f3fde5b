// All that's remembered about one line.
import calls
import locale
import widgets/relative_time { RelativeTime }
import ../../src/checklists
import ../../src/lines
import ../../src/review { ShownCatch, ShownEssential }
import ./layout { ChecklistLayout }
import ./line_actions { LineButtons }
import ./line_dialogs { RetireQuestion }
import ./mistake_row { MistakeRow }
import ./parts { SeriousBadge }
import ./record_parts { Strip, VerdictBadge, explain }

view LineScreen(id: Text, line_id: Int) at "/checklists/{id}/review/{line_id}" in ChecklistLayout {
  live checklist = await Server.checklists.summary(id)
  live story = await Server.review.one_line(id, line_id)
  live record = @story.record
  live standing = if @record.verdict is :retired | :wanted_back(_) {
    "Retired"
  } else {
    "On the list since"
  }

  <title>{@record.wording.text}</title>
  <RetireQuestion id={id}>
    view around(retirement) {
      <header>
        <hgroup>
          <h1>{@record.wording.text}</h1>
          <p>"{@standing} {locale.moment_date(@record.since)}. {@record.wording.hint}"</p>
        </hgroup>
        if @checklist.is_owner {
          <LineButtons id={id} record={@record} on.retire={retirement.ask(value)}/>
        }
      </header>
    }
  </RetireQuestion>
  <div class="card row summary">
    <div class="words"><VerdictBadge record={@record}/> <p>{explain(@record)}</p></div>
    <Strip id={id} record={@record}/>
  </div>
  if @story.essential is some(essential) {
    <EssentialNote id={id} line_id={line_id} essential={essential} is_owner={@checklist.is_owner}/>
  }
  <dl class="stats">
    <div><dt>"Runs"</dt><dd>{@record.runs.with_commas()}</dd></div>
    <div><dt>"Catches"</dt><dd>{@record.catches.with_commas()}</dd></div>
    <div><dt>"Linked mistakes"</dt><dd>{@record.mistakes.with_commas()}</dd></div>
    <div><dt>"Quiet runs in a row"</dt><dd>{@record.quiet_runs.with_commas()}</dd></div>
    if not @record.is_essential {
      <div><dt>"Quiet runs needed"</dt><dd>"{@record.wait}"</dd></div>
    }
  </dl>
  <div class="columns">
    <section>
      <h2>"What it caught"</h2>
      <ListNote shown={@story.catches.size} total={@record.catches}/>
      <ul class="list">
        for found in @story.catches { <CatchRow id={id} found={found}/> }
      </ul>
    </section>
    <section>
      <h2>"What slipped through"</h2>
      <ListNote shown={@story.mistakes.size} total={@record.mistakes}/>
      <ul class="list" tabindex="-1">
        for mistake in @story.mistakes {
          <MistakeRow id={id} mistake={mistake} is_owner={@checklist.is_owner}/>
        }
      </ul>
    </section>
  </div>
}

view EssentialNote(id: Text, line_id: Int, essential: ShownEssential, is_owner: Bool) {
  live decision = calls.deciding_on(essential)
  live signature = essential.signature

  <div class="card row essential">
    <div class="words">
      <q>{essential.reason}</q>
      <small class="muted">
        "Made essential by {@signature.name}, {locale.date_time(@signature.at)}"
      </small>
    </div>
    if is_owner {
      <button on.click={await Server.lines.lift_essential(id, line_id, @decision.seen)}>
        "No longer essential"
      </button>
    }
  </div>
}

view ListNote(shown: Int, total: Int) {
  if total == 0 {
    <p class="muted">"Nothing so far."</p>
  } else if shown < total {
    <p class="muted">"These are the latest {shown} of {total}."</p>
  }
}

view CatchRow(id: Text, found: ShownCatch) {
  <li>
    <div class="words">
      <span class="note">
        if found.note.is_blank() { "Caught a problem" } else { "{found.note}" }
      </span>
      if found.is_serious { <SeriousBadge/> }
      <small class="muted">
        <a href="/checklists/{id}/runs/{found.run_number}">{found.delivery}</a>
        " · {found.signature.name} · "
        <RelativeTime at={found.signature.at} is_past={true}/>
      </small>
    </div>
  </li>
}
