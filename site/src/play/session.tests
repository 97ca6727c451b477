import random
import ../rules/choices
import ../rules/position { Position }
import ../rules/start { Odds, Opener, haphazard, standard }

// A duel as a plain stack of its positions, who plays it, and that stack as each Undo found it.
data Story { positions: List<Position>, seat: Seat, before_undos: List<List<Position>> = [] }

fn Story.now(self) -> Position { @positions[@positions.size - 1] }

fn Story.undone(self) -> Story? {
  var earlier = copy self
  earlier.before_undos.push(@positions)
  while earlier.positions.size > 1 {
    _ = earlier.positions.pop()
    if @seat == :both or @seat.name == earlier.now().turn.name { return earlier }
  }

  none
}

fn allowed_start(edit rng: random.Rng) -> Start {
  loop {
    tried = haphazard(rng.below(1_000_000))
    if tried.position() is not none { return tried }
  }
}

// Tries anything at all, while a duel is being arranged.
fn meddle(edit session: Session, edit rng: random.Rng) {
  match rng.below(8) {
    0 => session.take_back()
    1 => session.redo()
    2 => session.begin_trial(:eyes)
    3 => session.leave_trial()
    4 => session.rearrange(:clear)
    5 => session.rearrange(:put(rng.below(61), :guard))
    6 => session.toggle_pause()
    else => {
      move = rng.choice(choices.all(session.current().position)) else return
      expect not session.play(move)
    }
  }
}

test "moves, Undo, Redo, trials, arranging and reloads in any order agree with a stack of positions" (
  setup: Setup,
  seed: u32,
) {
  var rng = random.new(seed)
  start = if each(false, true) { allowed_start(edit rng) } else { standard[rng.below(3)] }
  first = start.position() else panic("that start is allowed")
  var session = Session.of(setup, start) else panic("that start is allowed")

  // A trial's story goes on top of the full duel's.
  var stories: List<Story> = [Story { positions: [first], seat: setup.seat }]
  for _ in 0..200 {
    top = stories.size - 1
    match rng.below(29) {
      0 => {
        trial = Trial.all[rng.below(Trial.all.size)]
        session.begin_trial(trial)
        stories.truncate(1)
        seat = if trial is :gate | :nets | :feast { Seat.heaven } else { Seat.monkey }
        stories.push(Story { positions: [trial.start()], seat })
      }
      1 | 2 => {
        session.leave_trial()
        stories.truncate(1)
      }
      3 | 4 => {
        session = json.decode<Saved>(json.encode(session.to_saved())).restore()
        stories.truncate(1)
      }
      5..=10 => {
        session.take_back()
        if stories[top].undone() is some(earlier) { stories[top] = earlier }
      }
      11..=14 => {
        session.redo()
        if stories[top].before_undos.pop() is some(later) { stories[top].positions = later }
      }
      15 => {
        waiting = copy session
        session.arrange(Setup {}, standard[rng.below(3)])
        for _ in 0..6 { meddle(edit session, edit rng) }
        expect session.to_saved() == waiting.to_saved()
        session.stop_arranging()
        expect session == waiting
      }
      else => {
        now = stories[top].now()
        move = rng.choice(choices.all(now)) else continue
        expect session.play(move)
        stories[top].positions.push(now.following(move))
        stories[top].before_undos.clear()
      }
    }

    (story, shown) = (stories[stories.size - 1], session.current())
    expect shown.turns.map(turn => turn.before) + [shown.position] == story.positions
    expect shown.can_take_back(story.seat) == (story.undone() is not none)
    expect shown.can_redo() == not story.before_undos.is_empty()
    expect session.full.start == start
    can_carry_on = story.positions.size > 1 and story.now().ending() is none
    expect session.start_from_here()?.position()
      == if can_carry_on { some(story.now()) } else { none }
    expect session.board_setup()
      == Setup { seat: story.seat, level: if stories.size > 1 { :hard } else { setup.level } }
  }
}

test "all through a duel or a trial, From here begins at the position on the board" (seed: u32) {
  var rng = random.new(seed), session = Session(Setup { seat: :both })
  match each("ring", "arranged", "trial") {
    "arranged" => session = Session.of(Setup {}, allowed_start(edit rng)) else panic("it's allowed")
    "trial" => session.begin_trial(Trial.all[rng.below(Trial.all.size)])
    else => {}
  }

  expect session.start_from_here() is none
  while rng.choice(choices.all(session.current().position)) is some(move) {
    expect session.play(move)
    now = session.current().position
    if now.ending() is not none { break }
    here = session.start_from_here() else panic("someone has moved, and nobody has won")
    opener = if now.turn == :heaven { Opener.heaven } else { Opener.monkey_once }
    expect here.odds == Odds { incense: now.incense, opener }

    begun = Session.of(Setup {}, here) else panic("a duel that isn't over can be carried on")
    expect begun.current() == Duel(now)
    expect json.decode<Saved>(json.encode(begun.to_saved())).restore() == begun
  }

  expect session.start_from_here() is none
}
