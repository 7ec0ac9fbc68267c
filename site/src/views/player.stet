// Plays, pauses and steps a replay.
import icons { Icon }
import ../replay { Replay }
import ./frames { Stopwatch }

pub helper player() {
  pub var moment = replay.ripe()
  pub var is_playing = false

  task play {
    run while @is_playing

    var stopwatch = Stopwatch()
    while not @moment.is_ripe() {
      seconds = await stopwatch.tick()
      @moment = @moment.later(seconds)
    }

    @is_playing = false
  }

  pub fn toggle() {
    if @moment.is_ripe() { @moment = replay.at_count(1) }
    @is_playing = not @is_playing
  }

  pub fn stop_at(target: Replay) {
    @is_playing = false
    @moment = target
  }

  pub fn step_back() { stop_at(replay.at_count(@moment.cell_count() - 1)) }

  pub fn step_on() { stop_at(replay.at_count(@moment.cell_count() + 1)) }
}

// A `subject` follows the verb, as in "Pause the ear".
pub view PlayButton(film: player, subject: Str? = none) {
  verb = if film.is_playing { "Pause" } else if film.moment.is_ripe() { "Replay" } else { "Play" }

  <button class.has-subject={subject is not none} on.click={film.toggle()}>
    <Icon name={if film.is_playing { icons.pause } else { icons.play }}/>
    if subject is some(noun) { "{verb} {noun}" } else { {verb} }
  </button>
}
