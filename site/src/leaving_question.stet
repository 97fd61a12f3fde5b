// Asks before a run's screen is left, since a catch that hasn't been recorded would go with it.
import router
import widgets/dialog

// `lines` has the words of each line that has such a catch.
pub view LeavingQuestion(lines: List<Text>, on.leave) {
  live catches = if lines.size == 1 { "catch" } else { "catches" }
  live question = "Leave without recording your {@catches}?"
  live names = lines.map(line => "“{line}”").join(" and ")

  // Once a session has ended, someone else may be at the screen.
  live detail = if Server.session_ended { "" } else { "That cancels your {@catches} on {@names}." }
  live leaving = router.hold_before_leaving(not lines.is_empty(), "{@question} {@detail}")

  task ask {
    run while @leaving.is_held
    restart on @names, @detail

    // A catch that was on its way may have been recorded since the question was put.
    if lines.is_empty()
        or await dialog.confirm(
          @question,
          detail: @detail,
          accept: "Leave and cancel",
          decline: "Stay",
          is_destructive: true,
        ) {
      @leaving.go_on()
      on.leave()
    } else {
      @leaving.cancel()
    }
  }
}
