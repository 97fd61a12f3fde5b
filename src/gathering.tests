// The proofs would pass a server that refused good requests, or saved something other than what it
// was sent. So this compares the real one with a plain diary of what a team did.
import tasks
import server/scenarios { kill, wait }
import ./helpers { Shop, new_shop, spelling }
import ./lines
import ./main { play }
import ./mistakes { Report }
import ./reminders { Reminder }
import ./verdicts { Verdict }

with scenarios

type LineId = Int where 1 <= it <= 3
type Age = oldest | newest

type Step =
  | start
  | catch_in(Age, LineId)
  | serious_catch_in(Age, LineId)
  | undo_catch(Age)
  | complete(Age)
  | call_off(Age)
  | deliver_once
  | deliver_nine
  | report(LineId, Age?)
  | relink_newest(LineId)
  | switch_newest_serious
  | switch_newest_aside
  | withdraw_newest
  | keep(LineId)
  | switch_essential(LineId)
  | retire_or_restore(LineId)
  | bring_back_in_place_of(LineId)
  | crash

type Steps = List<Step> where it.size <= 12

data PlainRun { number: Int, lines: List<Int>, caught: List<Int> = [], serious: List<Int> = [] }

data PlainReport {
  id: Text,
  description: Text,
  line: Int,
  run: Int?,
  is_serious: Bool = false,
  is_set_aside: Bool = false,
}

type Entry =
  | completed(PlainRun)
  | called_off(PlainRun)
  | caught(run: Int, line: Int)
  | linked(PlainReport)
  | kept(Int)
  | retired(Int)

data Diary {
  listed: List<Int> = [1, 2, 3],
  essential: Set<Int> = Set(),
  open: List<PlainRun> = [],
  entries: List<Entry> = [],
}

data Figures {
  catches: Int = 0,
  serious_catches: Int = 0,
  mistakes: Int = 0,
  serious_mistakes: Int = 0,
  quiet_runs: Int = 0,
  wait: Int = 10,
  finding: Verdict? = none,
}

test "the review agrees with a diary of what the team did" (steps: Steps) {
  set_time_limit(5m)
  compare_with_diary([Step.deliver_nine] + steps + [Step.start])
}

test "the review agrees with the diary through each finding, and until it has passed" {
  compare_with_diary([
    :start, :deliver_nine, :deliver_once, :keep(1), :catch_in(:oldest, 2), :start,
    :catch_in(:newest, 3), :call_off(:newest), :complete(:oldest), :report(1, :newest),
    :report(2, :newest), :retire_or_restore(3), :relink_newest(3), :crash, :deliver_nine,
    :deliver_once, :retire_or_restore(3), :report(2, none), :withdraw_newest,
  ])
}

test "the review agrees with the diary once a retired line has caught something" (steps: Steps) {
  set_time_limit(5m)
  start: List<Step> = [:start, :start, :retire_or_restore(2), :catch_in(:oldest, 2)]
  compare_with_diary(start + steps)
}

test "the review agrees with the diary as a line's wait rises and falls" {
  compare_with_diary([
    :start, :catch_in(:oldest, 1), :complete(:oldest), :start, :catch_in(:oldest, 1),
    :call_off(:oldest), :report(2, :oldest), :deliver_nine, :deliver_once, :switch_newest_serious,
    :start, :serious_catch_in(:oldest, 3), :undo_catch(:oldest), :relink_newest(3), :deliver_nine,
    :deliver_once, :switch_newest_serious, :serious_catch_in(:oldest, 2), :call_off(:oldest),
    :switch_newest_serious, :crash, :withdraw_newest,
  ])
}

test "the review agrees with the diary while a line is essential, and afterward" {
  compare_with_diary([
    :deliver_nine, :switch_essential(1), :switch_essential(2), :deliver_once, :retire_or_restore(1),
    :report(2, :newest), :crash, :switch_essential(1), :retire_or_restore(1), :switch_essential(1),
    :bring_back_in_place_of(2), :bring_back_in_place_of(3), :deliver_nine, :deliver_once,
  ])
}

test "the review agrees with the diary once a mistake has been set aside" (steps: Steps) {
  set_time_limit(5m)
  start: List<Step> = [:deliver_nine, :deliver_once, :report(1, :newest), :switch_newest_aside]
  compare_with_diary(start + [Step.start] + steps)
}

test "the review agrees with the diary as mistakes are set aside and count again" {
  compare_with_diary([
    :deliver_nine, :deliver_once, :start, :report(1, :oldest), :switch_newest_aside, :deliver_once,
    :switch_newest_aside, :switch_newest_aside, :relink_newest(1), :relink_newest(2),
    :switch_newest_aside, :switch_newest_serious, :switch_newest_aside, :switch_newest_serious,
    :retire_or_restore(3), :report(3, none), :switch_newest_aside, :crash, :report(1, :newest),
    :switch_newest_aside, :deliver_nine, :deliver_once, :switch_newest_aside, :withdraw_newest,
  ])
}

test "the review agrees with the diary once a mistake in a run without its line is set aside" (
  steps: Steps,
) {
  set_time_limit(5m)
  start: List<Step> = [
    :retire_or_restore(1), :start, :retire_or_restore(1), :deliver_nine, :deliver_once,
    :complete(:oldest), :report(1, :newest), :switch_newest_aside,
  ]

  compare_with_diary(start + steps)
}

test "the reminders agree with the diary once a line has serious and minor mistakes" (
  steps: Steps,
) {
  set_time_limit(5m)
  start: List<Step> = [
    :start, :report(1, none), :switch_newest_serious, :deliver_once, :report(1, none),
  ]
  compare_with_diary(start + steps)
}

test "runs that end at once each take a place" {
  play(() => {
    shop = new_shop()
    for n in 1..=10 { _ = shop.ticked_run("Order {n}") }
    _ = tasks.map_index(10, i => shop.complete(10 - i, []))
    expect shop.records().map(record => record.quiet_runs) == [10, 10, 10]
    shop.report(:line(spelling))
    expect shop.records().map(record => record.quiet_runs) == [0, 10, 10]
  })
}

// A refusal that the diary doesn't expect fails the test too.
fn compare_with_diary(steps: [Step]) {
  play(() => {
    shop = new_shop()
    var diary = Diary {}
    for step in steps {
      wait(1s)
      diary.follow(shop, step)
      expect shop.line_ids() == diary.listed and shop.suggested() == diary.suggested()
      for line in 1..=3 { expect shown_figures(shop, line) == diary.figures(line) }
      for check in diary.open.flat_map(run => shop.sheet(run.number).checks) {
        expect check.reminder == diary.reminder(check.line_id)
      }
    }
  })
}

fn shown_figures(shop: Shop, line: Int) -> Figures {
  record = shop.record(line)
  is_finding = record.verdict is :ticked_but_missed | :essential | :could_retire | :wanted_back(_)
  Figures {
    catches: record.catches,
    serious_catches: record.serious_catches,
    mistakes: record.mistakes,
    serious_mistakes: record.serious_mistakes,
    quiet_runs: record.quiet_runs,
    wait: record.wait,
    finding: if is_finding { record.verdict } else { none },
  }
}

// ## Taking a step, on the server and in the diary. One that doesn't apply is skipped.

fn Diary.follow(edit self, shop: Shop, step: Step) {
  match step {
    :start => @start(shop)
    :catch_in(age, line) => @catch_in(shop, age, line, is_serious: false)
    :serious_catch_in(age, line) => @catch_in(shop, age, line, is_serious: true)
    :undo_catch(age) => @undo_catch(shop, age)
    :complete(age) => @end(shop, age, is_completed: true)
    :call_off(age) => @end(shop, age, is_completed: false)
    :deliver_once => @deliver(shop, 1)
    :deliver_nine => @deliver(shop, 9)
    :report(line, age) => @report(shop, line, age)
    :relink_newest(line) => @relink_newest(shop, line)
    :switch_newest_serious => @switch_newest_serious(shop)
    :switch_newest_aside => @switch_newest_aside(shop)
    :withdraw_newest => @withdraw_newest(shop)
    :keep(line) => if @listed.has(line) {
      shop.ann.send(Server.lines.keep(shop.id, line))
      @entries.push(:kept(line))
    }
    :switch_essential(line) => @switch_essential(shop, line)
    :retire_or_restore(line) => @retire_or_restore(shop, line)
    :bring_back_in_place_of(line) => @bring_back_in_place_of(shop, line)
    :crash => {
      kill()
      scenarios.start([])
    }
  }
}

fn position(age: Age, size: Int) -> Int? {
  if size == 0 { none } else if age is :oldest { 0 } else { size - 1 }
}

fn Diary.start(edit self, shop: Shop) {
  if @listed.is_empty() { return }
  number = shop.start_run("After {@open.last()?.number else 0}")
  @open.push(PlainRun { number, lines: @listed })
}

fn Diary.catch_in(edit self, shop: Shop, age: Age, line: Int, is_serious: Bool) {
  at = position(age, @open.size) else return
  edit run = @open[at]
  if run.caught.has(line) or not run.lines.has(line) { return }
  shop.record_catch(run.number, line, is_serious: is_serious, by: shop.ann)
  run.caught.push(line)
  if is_serious { run.serious.push(line) }
  @entries.push(:caught(run.number, line))
}

fn Diary.undo_catch(edit self, shop: Shop, age: Age) {
  at = position(age, @open.size) else return
  line = @open[at].caught.pop() else return
  @open[at].serious.retain(other => other != line)
  number = @open[at].number
  shop.undo(number, line, by: shop.ann)
  @entries.retain(entry => entry != :caught(number, line))
}

fn Diary.end(edit self, shop: Shop, age: Age, is_completed: Bool) {
  at = position(age, @open.size) else return
  run = @open.remove(at)
  for line in run.lines {
    if not run.caught.has(line) { shop.tick(run.number, line) }
  }

  if is_completed {
    shop.complete(run.number, run.lines.filter(line => run.caught.has(line)))
    @entries.push(:completed(run))
  } else {
    shop.call_off(run.number)
    @entries.push(:called_off(run))
  }
}

fn Diary.deliver(edit self, shop: Shop, times: Int) {
  for _ in 0..times {
    @start(shop)
    @end(shop, :newest, is_completed: true)
  }
}

fn Diary.report(edit self, shop: Shop, line: Int, age: Age?) {
  runs = @completed_runs()
  var run: Int? = none
  if age is some(which) and position(which, runs.size) is some(at) { run = runs[at].number }
  description: Text = "Entry {@entries.size}"
  shop.report(:line(line), run, description: description)
  @entries.push(:linked(PlainReport { id: shop.mistakes()[0].id, description, line, run }))
}

fn Diary.relink_newest(edit self, shop: Shop, line: Int) {
  shown = copy shop.mistakes().first() else return
  relinked = Report { ..shown.report, link: :line(line) }
  shop.correct(shown, relinked, by: shop.ann)
  if relinked == shown.report { return }
  @strike_out(shown.id)
  (description, run, is_serious) = (relinked.description, shown.run?.number, relinked.is_serious)
  @entries.push(:linked(PlainReport { id: shown.id, description, line, run, is_serious }))
}

// This isn't a new link, so the report keeps its place in the diary.
fn Diary.switch_newest_serious(edit self, shop: Shop) {
  shown = copy shop.mistakes().first() else return
  switched = Report { ..shown.report, is_serious: not shown.report.is_serious }
  shop.correct(shown, switched)
  for edit entry in @entries {
    if edit entry is :linked(report) and report.id == shown.id {
      report.is_serious = not report.is_serious
      if report.is_serious { report.is_set_aside = false }
    }
  }
}

// Nor is this.
fn Diary.switch_newest_aside(edit self, shop: Shop) {
  shown = copy shop.mistakes().first() else return
  for edit entry in @entries {
    if edit entry is :linked(report) and report.id == shown.id {
      if report.is_serious {
        expect shop.set_aside(shown) fails e and e.message.contains("is marked as serious")
        return
      }

      if report.is_set_aside { shop.count_again(shown) } else { shop.set_aside(shown) }
      report.is_set_aside = not report.is_set_aside
    }
  }
}

fn Diary.withdraw_newest(edit self, shop: Shop) {
  shown = copy shop.mistakes().first() else return
  shop.withdraw(shown)
  @strike_out(shown.id)
}

fn Diary.strike_out(edit self, id: Str) {
  @entries.retain(entry => not (entry is :linked(report) and report.id == id))
}

fn Diary.switch_essential(edit self, shop: Shop, line: Int) {
  if @essential.swap_remove(line) {
    shop.lift_essential(line)
  } else if @listed.has(line) {
    shop.make_essential(line)
    _ = @essential.add(line)
  } else {
    expect shop.make_essential(line) fails e and e.message == "That line has been retired."
  }
}

fn Diary.retire_or_restore(edit self, shop: Shop, line: Int) {
  if @essential.has(line) {
    expect shop.retire(line) fails e and e.message.contains("is essential")
  } else if @listed.has(line) {
    shop.retire(line)
    @listed.retain(other => other != line)
    @entries.push(:retired(line))
  } else {
    shop.ann.send(Server.lines.restore(shop.id, line))
    @listed.push(line)
    @entries.push(:kept(line))
  }
}

fn Diary.bring_back_in_place_of(edit self, shop: Shop, outgoing: Int) {
  incoming = [1, 2, 3].first_where(line => not @listed.has(line)) else return
  swapping = Server.lines.restore(shop.id, incoming, shop.record(outgoing))
  if @essential.has(outgoing) or not @listed.has(outgoing) {
    expect shop.ann.send(swapping) fails e and e.kind is :invalid
    return
  }

  shop.ann.send(swapping)
  @listed = @listed.filter(other => other != outgoing) + [incoming]
  @entries.extend([:retired(outgoing), :kept(incoming)])
}

// ## Reading the diary from its start

fn Diary.completed_runs(self) -> List<PlainRun> {
  @entries.filter_map(entry => if entry is :completed(run) { some(copy run) } else { none })
}

fn Diary.figures(self, line: Int) -> Figures {
  var figures = Figures {}, miss_shows_for = 0, need_shows_for = 0
  var caught_since_retired = Set<Int>(), catch_shows_for = 0
  for entry in @entries {
    match entry {
      :completed(run) | :called_off(run) => if run.caught.has(line) {
        figures.catches += 1
        figures.quiet_runs = 0
      } else if entry is :completed(_) and run.lines.has(line) {
        figures.quiet_runs += 1
      }
      :caught(number, caught) => if caught == line { _ = caught_since_retired.add(number) }
      :linked(report) => if report.line == line {
        figures.mistakes += 1
        if report.is_set_aside { continue }
        figures.quiet_runs = 0
        need_shows_for = 10
        if @was_ticked(line, report.run) { miss_shows_for = 10 }
      }
      :kept(kept) => if kept == line { figures.quiet_runs = 0 }
      :retired(retired) => if retired == line {
        need_shows_for = 0
        catch_shows_for = 0
        caught_since_retired = Set()
      }
    }

    if entry is :completed(_) {
      miss_shows_for -= 1
      need_shows_for -= 1
      catch_shows_for -= 1
    }

    if entry is :completed(run) | :called_off(run)
        and caught_since_retired.swap_remove(run.number) {
      catch_shows_for = 10
    }
  }

  catching_now = @open.count(run => run.caught.has(line))
  figures.catches += catching_now
  if catching_now > 0 { figures.quiet_runs = 0 }
  figures.wait = match figures.catches {
    0 | 1 => 10
    2 => 20
    3 => 30
    4 => 40
    else => 50
  }

  (figures.serious_catches, figures.serious_mistakes) =
    (@serious_catches(line), @serious_mistakes(line))
  if figures.serious_catches + figures.serious_mistakes > 0 { figures.wait = 100 }

  if not @listed.has(line) {
    if catch_shows_for > 0 or caught_since_retired.size > 0 {
      figures.finding = :wanted_back(if need_shows_for > 0 { :both } else { :a_catch })
    } else if need_shows_for > 0 {
      figures.finding = :wanted_back(:a_mistake)
    }
  } else if miss_shows_for > 0 {
    figures.finding = :ticked_but_missed
  } else if @essential.has(line) {
    figures.finding = :essential
  } else if figures.quiet_runs >= figures.wait and not @is_linked_in_last_ten(line) {
    figures.finding = :could_retire
  }

  figures
}

// The brief's rule, which counts a mistake even if it's set aside.
fn Diary.is_linked_in_last_ten(self, line: Int) -> Bool {
  own = @completed_runs().filter(run => run.lines.has(line))
  own[max(0, own.size - 10)..].any(
    run => @entries.any(
      it => it is :linked(report) and report.line == line and report.run == run.number
    )
  )
}

// Each sort is stable, so the last one matters most.
fn Diary.suggested(self) -> List<Int> {
  @listed
    .filter(line => @figures(line).finding == :could_retire)
    .sorted_by(line => -@figures(line).quiet_runs)
    .sorted_by(line => @figures(line).mistakes)
    .sorted_by(line => @figures(line).catches)
    .sorted_by(line => @serious_catches(line) + @serious_mistakes(line) > 0)
}

fn Diary.serious_catches(self, line: Int) -> Int {
  @entries.count(entry => entry is :completed(run) | :called_off(run) and run.serious.has(line))
    + @open.count(run => run.serious.has(line))
}

fn Diary.serious_mistakes(self, line: Int) -> Int {
  @entries.count(entry => entry is :linked(report) and report.line == line and report.is_serious)
}

// Ids sort in the order that reports were made.
fn Diary.reminder(self, line: Int) -> Reminder? {
  var recent = List<PlainReport>()
  for i, entry in @entries {
    completed_since = @entries[i..].count(later => later is :completed(_))
    if entry is :linked(report) and report.line == line and completed_since < 10 {
      if not report.is_set_aside { recent.push(report) }
    }
  }

  if recent.any(report => report.is_serious) { recent.retain(report => report.is_serious) }
  last = try recent.max_by(report => report.id[..])
  Reminder { description: last.description, is_serious: last.is_serious }
}

fn Diary.was_ticked(self, line: Int, number: Int?) -> Bool {
  @completed_runs()
    .any(run => run.number == number and run.lines.has(line) and not run.caught.has(line))
}
