// "Try all four storms", which takes the editor's manners to dawn without playing the nights.
import worker
import ./dawn
import ./draft
import ./manners { Rule }
import ./saved
import ./scores { Outcome }

// A worker has to be downloaded, which on a stalled connection never ends.
const longest_wait_for_a_worker = 3s

pub view TryAllButton() {
  <button aria-busy={try_all.running} on.click={try_all()}>
    if try_all.running { "Trying all four…" } else { "Try all four storms" }
  </button>
}

action try_all() {
  skip if running

  rules = copy draft.rules

  // Four nights take a second or more, so the page only does them itself if no worker can.
  dawn.arrive(await score_in_a_worker(rules) else scores.in_every_storm(rules))
  tried = saved.notebook.find(rules) else panic("these manners were just written down")
  Window.focus("try-{tried.number}")
  Window.scroll_into_view("try-{tried.number}")
}

// Returns none if no worker loads in time, or if it fails.
fn score_in_a_worker(rules: List<Rule>) -> List<Outcome>? {
  if not await has_worker() { return none }
  await worker.run(() => scores.in_every_storm(rules))
}

// An empty job loads a worker for the real job to use, so that a slow device isn't taken for a
// stall.
fn has_worker() -> Bool {
  await race(
    () => await worker.run(() => true) else false,
    () => {
      await sleep(longest_wait_for_a_worker)
      false
    },
  )
}
