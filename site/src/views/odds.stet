// The fields that set the odds: who opens, and how much incense there is.
import ../rules/position { full_incense }
import ../rules/start { Odds, Opener }

pub view OddsFields(odds: Odds, on.change: Odds) {
  <div class="odds">
    <div role="group" aria-labelledby="who-opens">
      <span id="who-opens" class="caption">"Who opens"</span>
      <div class="openers">
        for opener in Opener.all {
          <button
            type="button"
            class="plain option"
            aria-pressed={odds.opener == opener}
            on.click={on.change(Odds { ..odds, opener })}
          >
            {opener_label(opener)}
          </button>
        }
      </div>
    </div>
    <div>
      <span class="caption" aria-hidden="true">
        "Incense"<strong>{odds.incense.with_noun("move", "moves")}</strong>
      </span>
      <input
        type="range"
        aria-label="Incense"
        min="1"
        max={full_incense}
        value={odds.incense}
        on.input={on.change(Odds { ..odds, incense: value })}
      />
    </div>
  </div>
}

table opener_label(opener: Opener) -> Str {
  :monkey_twice => "The Monkey King twice"
  :monkey_once  => "The Monkey King once"
  :heaven       => "Heaven"
}
