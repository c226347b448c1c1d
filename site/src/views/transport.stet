// The buttons and keys that move through the steps.
import icons { Icon }
import widgets/shortcuts { Command }
import ../session { Speed }

pub table Control | label: Str             | keys: shortcuts.Keys | hint: Str {
  skip_back       | "Back one operation"   | "shift+left"         | "Shift ←"
  step_back       | "Previous step"        | "left"               | "←"
  play            | "Play or pause"        | "p"                  | "P"
  step_forward    | "Next step"            | "right"              | "→"
  skip_forward    | "Finish one operation" | "shift+right"        | "Shift →"
}

pub const commands = Control.all.map(id => Command { id, label: id.label, keys: id.keys })

pub fn press(control: Control) {
  match control {
    :skip_back => session.skip_back()
    :step_back => session.step_back()
    :play => session.play_or_pause()
    :step_forward => session.step_forward()
    :skip_forward => session.skip_forward()
  }
}

pub view Transport() {
  <div class="transport">
    <label class="scrubber">
      <span>
        if session.turn is none {
          "No steps"
        } else {
          "Step {session.step_index + 1} of {session.last_step + 1}"
        }
      </span>
      <input
        type="range"
        aria-label="Step"
        min="0"
        max={session.last_step}
        value={session.step_index}
        disabled={session.turn is none}
        on.input={session.go_to_step(value)}
      />
    </label>
    <div class="buttons">
      <ControlButton control={:skip_back} disabled={session.is_at_start}>
        <Icon name={icons.chevrons_left}/>
      </ControlButton>
      <ControlButton control={:step_back} disabled={session.is_at_start}>
        <Icon name={icons.chevron_left}/>
      </ControlButton>
      <PlayButton/>
      <ControlButton control={:step_forward} disabled={session.is_at_end}>
        <Icon name={icons.chevron_right}/>
      </ControlButton>
      <ControlButton control={:skip_forward} disabled={session.is_at_end}>
        <Icon name={icons.chevrons_right}/>
      </ControlButton>
    </div>
    <div class="speeds" role="group" aria-label="Speed">
      for speed in Speed.all {
        <button
          class="ghost small"
          aria-pressed={speed == session.speed}
          on.click={session.choose_speed(speed)}
        >
          {speed.label}
        </button>
      }
    </div>
  </div>
}

view ControlButton(control: Control, disabled: Bool, children: view()) {
  <button
    class="icon"
    aria-label={control.label}
    data-tip={control.label}
    data-tip-keys={control.hint}
    disabled={disabled}
    on.click={press(control)}
  >
    children()
  </button>
}

view PlayButton() {
  <button
    class="play"
    data-tip={Control.play.label}
    data-tip-keys={Control.play.hint}
    disabled={session.turn is none}
    on.click={press(:play)}
  >
    if session.is_playing {
      <Icon name={icons.pause}/>
      "Pause"
    } else if session.is_at_end and session.turn is not none {
      <Icon name={icons.rotate_ccw}/>
      "Replay"
    } else {
      <Icon name={icons.play}/>
      "Play"
    }
  </button>
}
