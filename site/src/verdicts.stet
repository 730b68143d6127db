// The verdicts on made forests. They're never saved, or taken from a link.
import worker
import ./rules/design { Design }
import ./rules/verdict { Verdict }
import ./words

// Each is kept under the very design that it's about, so none can be shown for a later edit.
var known = Map<Design, Verdict>()

// This is none until `work_out` has finished.
pub fn on(design: Design) -> Verdict? { try @known.get(design) }

pub fn par_of(design: Design) -> Int? { (try on(design)).as_par() }

// The search runs in a worker, so that the page goes on responding. Only if the browser can't load
// one is it done here.
pub fn work_out(take design: Design) -> Verdict {
  if on(design) is some(told) { return told }
  found = await worker.run(() => verdict.judge(design)) else verdict.judge(design)
  @known[design] = found
  found
}

// Shows the verdict on a design, and sees that it's worked out.
pub view VerdictText(design: Design) {
  task check {
    restart on design

    // Without the pause, a drag would start a worker for each tile that it crosses.
    await sleep(80ms)
    _ = await work_out(design)
  }

  <span>
    if on(design) is some(told) { {words.verdict(told, design)} } else { "Checking…" }
  </span>
}
