// The clock that plays an open day by itself, with its Pause and Fast.
import ./game
import ./settings

// A day stays paused after a reload, and when another tab takes over.
pub var is_playing = false

pub var is_fast = settings.recall(:fast)

pub live beat_length = if @is_fast { 400ms } else { 1s }

// Plays the day while the person is there to see it, since a hidden tab gets no frames.
task run_day {
  run while @is_playing and game.season.phase == :open
  restart on @is_fast

  loop {
    await sleep(@beat_length)
    _ = await Window.next_frame()
    game.play_beat()
  }
}

pub fn play() { @is_playing = true }

pub fn pause() { @is_playing = false }

pub fn toggle_pause() { @is_playing = not @is_playing }

pub fn toggle_speed() {
  @is_fast = not @is_fast
  settings.remember(:fast, @is_fast)
}
