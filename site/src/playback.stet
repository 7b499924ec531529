// Plays a walk's beats, a frame at a time.
import ./acting/journey { Beat, Cue }

const hurried_pace = 6.0

// The moment of the latest walk that's on show.
pub var cue = Cue {}
var pace = 1.0

pub fn rewind() {
  @cue = Cue {}
  @pace = 1.0
}

pub fn skip_to(cue: Cue) { @cue = cue }

// The bow can't be hurried, so a double click on Send doesn't spoil the walk.
pub fn hurry() {
  if @cue.act != :bow { @pace = hurried_pace }
}

pub fn perform(beat: Beat) {
  @cue = Cue { leg: beat.leg, act: beat.act }
  var last_frame = await Window.next_frame()
  while @cue.part < 1.0 {
    now = await Window.next_frame()

    // A hidden tab gets no frames, so a long gap counts as a short one.
    seconds = min(now - last_frame, 100.0) / 1000.0
    @cue.part = min(@cue.part + seconds * @pace / beat.seconds, 1.0)
    last_frame = now
  }
}
