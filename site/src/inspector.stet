// The roof inspector. He works on another core, so that nothing waits for him.
import worker
import ./picture/portraits
import ./rules/design { Design }
import ./rules/inspection { Report, Verdict, max_green, max_positions }
import ./rules/plan { Plan }
import ./rules/venue { Approved }

// This is enough for every kept farm, and for undoing a good many edits.
const reports_remembered = 100

var reports: List<Report> = []

// It's none until he has seen this very plan.
pub fn verdict_on(plan: Plan) -> Verdict? { inspection.verdict_among(@reports, plan) }

pub fn approval_of(design: Design) -> Approved? { venue.approval_among(@reports, design) }

pub fn judge(plan: Plan) -> Verdict {
  if verdict_on(plan) is some(verdict) { return verdict }

  // If the browser can't load the worker, he's still heard from, though the page has to wait.
  report = await worker.run(() => inspection.inspect(plan)) else inspection.inspect(plan)
  if @reports.size == reports_remembered { _ = @reports.remove(0) }
  @reports.push(report)
  report.verdict
}

// The verdict on a plan that may change. He drops an inspection as soon as it's out of date.
pub helper watch(plan: Plan) {
  pub live verdict = verdict_on(plan)

  task inspect {
    run while @verdict is none
    restart on plan

    _ = await judge(plan)
  }
}

pub table heading(verdict: Verdict) -> Str {
  :unfinished(_) => "Unfinished"
  :too_open      => "Too open to judge"
  :ungrazable(_) => "Can't be grazed"
  :approved(_)   => "Approved"
}

pub fn finding(verdict: Verdict) -> Text {
  match verdict {
    :unfinished(:no_start) => "It has no start."
    :unfinished(:no_buttercup) => "It has no buttercup."
    :unfinished(:too_green(count)) =>
      "It has {count} green squares, counting the buttercup, and the most is {max_green}."
    :too_open => "She can reach over {max_positions.with_commas()} positions. Try less grass."
    :ungrazable([]) => "Each green square can be eaten, but not all in one meal."
    :ungrazable(rings) => "No series of moves ever eats {rings.size} of the green squares."
    :approved(perfect) => "It can be grazed clean. The perfect score is {perfect}."
  }
}

pub view Stamp(verdict: Verdict?) {
  <strong
    class="stamp"
    class.approved={verdict is some(:approved(_))}
    class.condemned={verdict is some(:ungrazable(_))}
    class.pending={verdict is none}
  >
    {verdict.map(heading) else "Inspecting…"}
  </strong>
}

pub view Inspector(verdict: Verdict?) {
  <div class="inspector" role="status">
    <portraits.Inspector/>
    <div>
      <p class="speaker">"The roof inspector " <Stamp verdict={verdict}/></p>
      <p class="finding">
        {verdict.map(finding) else "He's up the ladder."}
        if verdict is some(:ungrazable([_, ..])) { " See the red rings." }
      </p>
    </div>
  </div>
}
