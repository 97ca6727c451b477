// The list of trials, and the lesson of the one that's being played.
import icons { Icon }
import widgets/dialog
import ../game
import ../game/saves
import ../play/trials { Trial }

pub view TrialList(on.close) {
  fn begin(trial: Trial) {
    game.begin_trial(trial)
    on.close()
  }

  <dialog.Dialog aria-label="Choose a trial" on.close={on.close()}>
    <h2>"Eight trials"</h2>
    <p class="muted">
      "Each teaches one trick in a few moves. Your duel waits while you try them."
    </p>
    <div class="trials">
      for trial in Trial.all {
        <button class="plain" on.click={begin(trial)}>
          <span class="numeral {trial.start().turn.name}">"{Int(trial) + 1}"</span>
          <span class="title">{trial.title}</span>
          if saves.passed.has(trial) {
            <span class="passed"><Icon name={icons.check}/>"Passed"</span>
          }
        </button>
      }
    </div>
    <footer><button on.click={on.close()}>"Close"</button></footer>
  </dialog.Dialog>
}

pub view Lesson(trial: Trial) {
  <section class="lesson">
    // This comes first, so that it's the banner that takes its place, and not a button or a cell.
    // See taps.stet.
    <button class="link" on.click={game.leave_trial()}>"Back to the duel"</button>
    <h2>"Trial {Int(trial) + 1}: {trial.title}"</h2>
    <p>{trial.lesson()}</p>
  </section>
}
