// Plays the show. The stage is for painting whenever there's no frame to show.
import ../rules/frame
import ./drums
import ./planning
import ./studio

// In beats since the show began.
pub var time: F64? = none
pub var is_playing = false
pub var followed: Size? = none
pub var shows_routes = false

pub live total_beats = planning.show.beats()
pub live can_play = @total_beats > 0 and not planning.show.cast.is_empty()
pub live current = if @time is some(time) { frame.frame_at(planning.show, time) } else { none }
pub live is_watching = @current is not none

// Plays from the change that leads to the selected formation, unless it was paused partway.
pub fn play() {
  if not @can_play { return }
  incoming = studio.index - 1
  start = if 0 <= incoming < planning.show.changes.size {
    planning.show.beats_before(incoming)
  } else {
    0
  }

  @time = match @time {
    none => F64(start)
    some(time) => if time < F64(@total_beats) { time } else { 0.0 }
  }

  @is_playing = true
}

pub fn play_from_start() {
  seek(0.0)
  play()
}

pub fn toggle() {
  if @is_playing { @is_playing = false } else { play() }
}

pub fn seek(to: F64) {
  @time = to
  @is_playing = false
}

pub fn stop() {
  @time = none
  @is_playing = false
  @followed = none
}

pub fn follow(dancer: Size?) { @followed = dancer }

pub fn toggle_following(dancer: Size) {
  follow(if @followed == dancer { none } else { dancer })
}

pub fn toggle_routes() { @shows_routes = not @shows_routes }

task advance {
  run while @is_playing

  var last_frame = await Window.next_frame()
  loop {
    now = await Window.next_frame()

    // A hidden tab gets no frames, so a long gap counts as a short one.
    beats = min(now - last_frame, 250.0) * F64(studio.parade.tempo) / 60_000.0
    last_frame = now
    before = @time else return
    next = min(before + beats, F64(@total_beats))
    drums.play(before, next, studio.parade.tempo)
    if next == F64(@total_beats) { return seek(next) }
    @time = next
  }
}

live formations = studio.parade.formations
live rhythm = studio.parade.rhythm
live edition = studio.parade.edition

// After an edit, the same time would be some other moment of some other show.
task stop_at_an_edit {
  restart on @formations, @rhythm, @edition

  stop()
}
