import random
import ../rules/choices
import ../rules/position { Position }

// A duel as a plain stack of its positions, and who plays it.
data Story { positions: List<Position>, seat: Seat }

fn Story.now(self) -> Position { @positions[@positions.size - 1] }

fn Story.undone(self) -> Story? {
  var earlier = copy self
  while earlier.positions.size > 1 {
    _ = earlier.positions.pop()
    if @seat == :both or @seat.name == earlier.now().turn.name { return earlier }
  }

  none
}

test "moves, Undo, trials and reloads in any order agree with a stack of positions" (
  setup: Setup,
  seed: u32,
) {
  var rng = random.new(seed), session = Session(setup)

  // A trial's story goes on top of the full duel's.
  var stories: List<Story> = [Story { positions: [opening], seat: setup.seat }]
  for _ in 0..120 {
    top = stories.size - 1
    match rng.below(20) {
      0 => {
        trial = Trial.all[rng.below(Trial.all.size)]
        session.begin_trial(trial)
        stories.truncate(1)
        seat = if trial is :gate | :nets | :feast { Seat.heaven } else { Seat.monkey }
        stories.push(Story { positions: [trial.start()], seat })
      }
      1 | 2 => {
        session.leave_trial()
        stories.truncate(1)
      }
      3 | 4 => {
        session = json.decode<Saved>(json.encode(session.to_saved())).restore()
        stories.truncate(1)
      }
      5 | 6 => {
        session.take_back()
        if stories[top].undone() is some(earlier) { stories[top] = earlier }
      }
      else => {
        now = stories[top].now()
        move = rng.choice(choices.all(now)) else continue
        expect session.play(move)
        stories[top].positions.push(now.following(move))
      }
    }

    (story, shown) = (stories[stories.size - 1], session.current())
    expect shown.turns.map(turn => turn.before) + [shown.position] == story.positions
    expect shown.can_take_back(story.seat) == (story.undone() is not none)
    expect session.setup()
      == Setup { seat: story.seat, level: if stories.size > 1 { :hard } else { setup.level } }
  }
}

test "a saved duel stops at its first bad move, even if later ones would be allowed" {
  step = choices.all(opening)[0]
  restored = Saved { moves: [Move { ..step, kind: :push }, step] }.restore()
  expect restored == Session(Setup {})
}
