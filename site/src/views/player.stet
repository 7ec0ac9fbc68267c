// Plays, pauses and steps a replay.
import ../replay { Replay }
import ./frames { Stopwatch }

pub helper player() {
  pub var moment = replay.ripe()
  pub var is_playing = false

  task play {
    run while @is_playing

    var stopwatch = Stopwatch()
    while not @moment.is_ripe() {
      seconds = await stopwatch.tick()
      @moment = @moment.later(seconds)
    }

    @is_playing = false
  }

  pub fn toggle() {
    if @moment.is_ripe() { @moment = replay.at_count(1) }
    @is_playing = not @is_playing
  }

  pub fn stop_at(target: Replay) {
    @is_playing = false
    @moment = target
  }

  pub fn step_back() { stop_at(replay.at_count(@moment.cell_count() - 1)) }

  pub fn step_on() { stop_at(replay.at_count(@moment.cell_count() + 1)) }
}
