// The panels that lie over the bay before a round, during a pause and at the end.
import extra/term_ui as ui
import extra/tui { Run, Style }
import ./app { App }
import ./bests { Score, most_stars, stars_for }
import ./flock { cargo }
import ./gauges { knots }
import ./job { Job, SafeNotches }
import ./runs { bright, plain }
import ./sprites { duck_color, hull_color }
import ./tide { Strength }

const duck_picture = ["    ▄█▀█▄", "▄   ▀██▀ ", "████████▄", "▀██████▀ "]

fn panel(title: Str, width: Size, gap: Size, children: fn()) {
  ui.overlay(:center, width: :fixed(width), () => {
    ui.panel(
      title,
      gap: gap,
      padding: (2, 0),
      border_style: Style { color: duck_color },
      children: children,
    )
  })
}

fn beside_duck(children: fn()) {
  ui.row(gap: 2, () => {
    ui.column(
      width: :fixed(9),
      () => for line in duck_picture {
        ui.label(line, style: Style { color: duck_color, bold: true })
      },
    )
    ui.column(width: :fill, children: children)
  })
}

fn key_hint(key: Str, action: Str) -> List<Run> { [bright(key, :cyan), plain(" {action}   ")] }

table in_words(notches: SafeNotches) -> Str {
  1 => "One"
  2 => "Two"
}

fn controls(job: Job) {
  safe_notches = in_words(job.boom.tow_notches)
  ui.column(() => {
    ui.styled_text([
      bright("Left tug   w a s d", hull_color(:left)),
      plain("             e stops it"),
    ])
    ui.styled_text([
      bright("Right tug  i j k l", hull_color(:right)),
      plain(" or arrows   u stops it"),
    ])
    ui.text(
      "Tap, don't hold. Each tap adds a notch of speed that way, and the tug keeps going. {safe_notches} is safe for a straight tow in open water, with the boom trailing behind. Ease off to turn, by the land and at the harbor's mouth."
    )
  })
}

fn warn_of_logbook() { ui.styled_text([bright("Scores aren't being saved", :red)]) }

fn stars_needed(job: Job) -> Text { job.stars_needed.with_noun("star", "stars") }

fn explain_refusal(job: Job) {
  ui.styled_text([
    bright("You can't start on {job.title} until you have {stars_needed(job)}", :red),
  ])
}

// This fills all 22 rows between the first gauge and the helms of an 80 by 24 screen.
pub fn briefing(app: App) {
  panel("Two Tugs, Many Ducks", width: 76, gap: 0, () => {
    beside_duck(
      () => ui.text(
        "A cracked container is spilling {cargo} rubber ducks. Get behind them, and tow them into the harbor before the ebb takes them. Wherever the boom goes over its speed limit, they slip underneath."
      )
    )
    if app.refused_job is some(job) { explain_refusal(job) } else { ui.label("") }
    total = bright("{app.bests.stars()} of {most_stars} stars".pad_end(column_width), duck_color)
    ui.styled_text([total] + Strength.all.flat_map(strength => tide_choice(strength, app)))
    for job in Job.all { ui.styled_text(job_choice(job, app)) }
    ui.label(difference(app.game.job))
    if app.has_logbook_trouble { warn_of_logbook() } else { ui.label("") }
    controls(app.game.job)
    ui.label("")
    ui.styled_text(
      key_hint("Enter", "cast off")
        + key_hint("↑ ↓", "choose the job")
        + key_hint("1 2 3", "choose the tide")
        + key_hint("q", "quit")
    )
  })
}

// The jobs are listed as a table, with a column for each tide.
const column_width = 17

fn choice(title: Str, is_chosen: Bool) -> List<Run> {
  text = if is_chosen { "[{title}]" } else { " {title} " }
  [Run { text, style: Style { reverse: is_chosen } }, plain(" ".repeat(column_width - text.size))]
}

fn tide_choice(strength: Strength, app: App) -> List<Run> {
  choice("{Int(strength) + 1} {strength.title}", strength == app.game.tide.strength)
}

fn job_choice(job: Job, app: App) -> List<Run> {
  title = choice(job.title, job == app.game.job)
  if not app.bests.has_opened(job) { return title + [plain(" Locked: needs {stars_needed(job)}")] }

  title + Strength.all.map(strength => best_score(app.bests.get(job, strength)))
}

fn best_score(best: Score?) -> Run {
  penned = best else return plain("   -".pad_end(column_width))
  bright("{"{penned}".pad_start(4)} {rating(penned)}".pad_end(column_width), duck_color)
}

fn difference(job: Job) -> Text {
  match job {
    :first_spill => "A calm day and a sound boom: it's just you and the tide."
    :north_wind => "A wind carries the ducks south, everywhere but in the harbor."
    :worn_boom => {
      limit = knots(job.boom.speed_limit)
      "The boom is worn, and lets ducks under from just over {limit} knots."
    }
    :night_shift => {
      reach = job.lamp_reach else panic("Night shift has lamps")
      "You see only {reach} m from each tug, and a wind carries the ducks north."
    }
  }
}

pub fn pause(job: Job) {
  panel("Paused", width: 66, gap: 1, () => {
    controls(job)
    ui.styled_text(
      key_hint("Enter", "carry on") + key_hint("r", "start again") + key_hint("q", "quit")
    )
  })
}

fn rating(penned: Score) -> Text {
  stars = stars_for(penned)
  "★".repeat(stars) + "☆".repeat(3 - stars)
}

table remark(penned: Score) -> Str {
  0..=19    => "The sea thanks you for the ducks."
  20..=59   => "Enough for a bath."
  60..=109  => "A fair day's towing."
  110..=159 => "The harbor master is impressed."
  else      => "All your ducks in a row!"
}

pub fn score(app: App) {
  tally = app.game.flock.tally()
  penned = app.game.score()
  strength = app.game.tide.strength
  best = app.bests.get(app.game.job, strength) else panic("a finished round is recorded")
  panel(
    if app.game.tide.is_out() { "Low water" } else { "The bay is clear" },
    width: 66,  // The longest options take 59 of the 60 columns inside.
    gap: 1,
    () => {
      beside_duck(() => {
        ui.label("{app.game.job.title}, {strength.name} tide", style: Style { bold: true })
        ui.styled_text([bright("{rating(penned)} ", duck_color), plain(remark(penned))])
        ui.styled_text([bright("{penned} of {cargo} penned", :green)])
        ui.text("{tally.at_sea} gone to sea, {tally.afloat} still afloat")
        ui.text("{app.game.slipped.size} slipped under the boom")
        ui.styled_text([
          plain("Your best on a {strength.name} tide: {best}  "),
          bright(if app.is_new_best() { "New best" } else { "" }, duck_color),
        ])
        for job in app.opened_jobs() { ui.styled_text([bright("{job.title} has opened", :cyan)]) }
      })

      ui.column(() => {
        ui.label("Play this round again:")
        ui.text(app.replay_options(), style: Style { bold: true })
      })

      if app.has_logbook_trouble { warn_of_logbook() }
      ui.styled_text(key_hint("Enter", "carry on") + key_hint("q", "quit"))
    },
  )
}
