import icons { Icon }

import ../state/camera
import ../state/playback
import ../state/study

// The buttons that step through a reduction.
pub view Transport() {
  <div class="row">
    <button class="primary play" disabled={playback.last == 0} on.click={playback.play_or_pause()}>
      if playback.is_playing {
        <Icon name={icons.pause}/> "Pause"
      } else if playback.is_finished {
        <Icon name={icons.rotate_ccw}/> "Replay"
      } else {
        <Icon name={icons.play}/> "Play"
      }
    </button>
    <button disabled={playback.landing == 0} on.click={playback.hop_by(-1)}>
      <Icon name={icons.chevron_left}/> "Back"
    </button>
    <button disabled={playback.landing == playback.last} on.click={playback.hop_by(1)}>
      "Next" <Icon name={icons.chevron_right}/>
    </button>
    <span id="progress" class="muted number" role="status">
      if playback.last > 0 { "Step {playback.step} of {playback.last}" }
    </span>
    <div class="segmented end" role="group" aria-label="Camera">
      <button aria-pressed={camera.framing is :whole} on.click={camera.choose(:whole)}>
        "Whole route"
      </button>
      <button aria-pressed={camera.framing is :close_up} on.click={camera.choose(:close_up)}>
        if study.topic is :compare { "Follow f" } else { "Follow the root" }
      </button>
    </div>
  </div>
}
