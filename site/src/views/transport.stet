// The buttons and the slider that move through the steps.
import icons { Icon }
import ../session/playback { Speed }
import ./keys { Control, press }

pub view Transport() {
  <div class="transport">
    <label class="scrubber">
      <span>
        if playback.turn is none {
          "No steps"
        } else {
          "Step {playback.step_index + 1} of {playback.last_step + 1}"
        }
      </span>
      <input
        type="range"
        aria-label="Step"
        min="0"
        max={playback.last_step}
        value={playback.step_index}
        disabled={playback.turn is none}
        on.input={playback.go_to_step(value)}
      />
    </label>
    <div class="buttons">
      <ControlButton control={:skip_back} disabled={playback.is_at_start}>
        <Icon name={icons.chevrons_left}/>
      </ControlButton>
      <ControlButton control={:step_back} disabled={playback.is_at_start}>
        <Icon name={icons.chevron_left}/>
      </ControlButton>
      <PlayButton/>
      <ControlButton control={:step_forward} disabled={playback.is_at_end}>
        <Icon name={icons.chevron_right}/>
      </ControlButton>
      <ControlButton control={:skip_forward} disabled={playback.is_at_end}>
        <Icon name={icons.chevrons_right}/>
      </ControlButton>
    </div>
    <div class="speeds" role="group" aria-label="Speed">
      for speed in Speed.all {
        <button
          class="ghost small"
          aria-pressed={speed == playback.speed}
          on.click={playback.choose_speed(speed)}
        >
          {speed.label}
        </button>
      }
    </div>
  </div>
}

view ControlButton(control: Control, disabled: Bool, children: view()) {
  <button
    class="icon"
    aria-label={control.label}
    data-tip={control.label}
    data-tip-keys={control.hint}
    disabled={disabled}
    on.click={press(control)}
  >
    children()
  </button>
}

view PlayButton() {
  <button
    class="play"
    data-tip={Control.play.label}
    data-tip-keys={Control.play.hint}
    disabled={playback.turn is none}
    on.click={press(:play)}
  >
    if playback.is_playing {
      <Icon name={icons.pause}/>
      "Pause"
    } else if playback.is_at_end and playback.turn is not none {
      <Icon name={icons.rotate_ccw}/>
      "Replay"
    } else {
      <Icon name={icons.play}/>
      "Play"
    }
  </button>
}
