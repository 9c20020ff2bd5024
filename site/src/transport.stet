// The buttons that control time.
import icons { Icon }
import ./rules/run { Jump }
import ./rules/speed { Speed }
import ./running

pub view Transport() {
  <div class="row transport">
    <button class="primary play" on.click={running.play_or_pause()}>
      if running.is_playing {
        <Icon name={icons.pause}/>
        "Pause"
      } else {
        <Icon name={icons.play}/>
        "Play"
      }
    </button>
    <button on.click={running.step()}><Icon name={icons.step_forward}/>"Step"</button>
    <div class="segmented" role="group" aria-label="Speed">
      for speed in Speed.all {
        <button aria-pressed={speed == running.speed} on.click={running.play_at(speed)}>
          {speed.title}
        </button>
      }
    </div>
    <button on.click={running.wind_on()}><Icon name={icons.fast_forward}/>"Wind on"</button>
    <p class="clock">"Tick {running.now.tick}"</p>
  </div>
}

pub view WaysBack() {
  <div class="ways-back" role="group" aria-label="Going back">
    <JumpButton jump={:step_back}><Icon name={icons.step_back}/>"Step back"</JumpButton>
    <JumpButton jump={:wind_back}><Icon name={icons.rewind}/>"Wind back"</JumpButton>
    <JumpButton jump={:undo}><Icon name={icons.undo_2}/>"Undo"</JumpButton>
    if running.run.return_tick() is some(tick) {
      <button class="return" on.click={running.jump(:return_trip)}>"Return to tick {tick}"</button>
    }
  </div>
}

view JumpButton(jump: Jump, children: view()) {
  <button disabled={not running.run.can_jump(jump)} on.click={running.jump(jump)}>
    children()
  </button>
}
