// Runs a design's check off the page's thread, since a large tower takes many seconds.
import worker
import ./rules/check { Approved, Flaw }
import ./rules/design { Design }

pub type Verdict = refused(Flaw) | passed(Approved)

// Before each try, `report` is told what share of them is done.
pub fn examine(design: Design, report: fn(F64)) -> Verdict {
  var outcome = check.begin(design)
  loop {
    match copy outcome {
      :refused(flaw) => return :refused(flaw)
      :passed(approved) => return :passed(approved)
      :unfinished(so_far) => {
        report(F64(so_far.done) / F64(so_far.total))
        if await worker.run(() => so_far.advanced()) is some(next) {
          outcome = next
        } else {
          // The worker's script couldn't be loaded, so the page plays one try between frames.
          _ = await Window.next_frame()
          outcome = so_far.advanced()
        }
      }
    }
  }
}
