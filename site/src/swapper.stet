// The search for chapter swaps, which runs when it's asked for, and its plan.
import worker
import ./desk
import ./rules/issue { Issue, Reach }
import ./rules/moves { Move }
import ./rules/swap_plan { SwapAdvice, SwapPlan, advise_swaps }

// `failed` is for a browser that couldn't load the worker's script.
pub type Status = unasked | searching | failed | answered(SwapAdvice)

// The issue that was asked about, and how that ended.
var asked: Issue? = none
var ending = Status.unasked

pub live status: Status = if @asked != desk.issue {
  :unasked
} else if find.running {
  :searching
} else {
  @ending
}

pub live plan: SwapPlan? = if @status is :answered(advice) { advice.plan } else { none }
pub live moves: List<Move> = @plan?.moves_from(desk.issue) else []

// The question is forgotten too, so that Undo doesn't bring its answer back.
task end_search_at_any_change {
  restart on desk.issue

  if @asked != desk.issue {
    find.stop()
    @asked = none
  }
}

pub action find() {
  restart if running

  issue = desk.issue
  @asked = issue
  @ending = :failed
  @ending = :answered(await worker.run(() => advise_swaps(issue)) else return)
}

pub fn set_reach(reach: Reach) { desk.change(it => it.reach = reach) }
