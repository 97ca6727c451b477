// Thinking that's done off the page's thread.
import worker
import ./rules/position { Position }
import ./search/rival { Level, Verdict }

// A page test can't take its browser's workers away, so it says through this port that there are
// none.
pub port Device {
  may_have_workers() -> Bool
}

// A real browser is always tried, since that's the only way to find out.
pub data AnyBrowser {}

pub AnyBrowser is Device {
  fn may_have_workers(self) -> Bool { true }
}

// What a player of this level would do, in a duel that isn't over.
pub fn consult(take position: Position, level: Level) -> Verdict {
  seed = Random.below(1_000_000)
  answer = await in_worker(position, level, seed)

  // If no worker can be started, it's better to hold up the page than to abandon the duel.
  verdict = answer else rival.think(position, level, seed)
  verdict else panic("a duel that isn't over has a move")
}

// What `rival.think` gave, or none if no worker could be started.
fn in_worker(take position: Position, level: Level, seed: Int) -> Verdict?? {
  if not Device.may_have_workers() { return none }
  await worker.run(() => rival.think(position, level, seed))
}
