// The controls for the next launch.
import icons { Icon }
import ../clock
import ../controls
import ../openings
import ../paint/spinner { colors_for }
import ../rules/launch { hardest_throw, widest_aim }
import ../rules/top { Spin, Tip }
import ../words

pub view Launcher() {
  <section class="launcher" aria-label="The next launch">
    <fieldset disabled={not controls.can_aim}>
      <TipChoice/>
      <SpinChoice/>
      <Sliders/>
    </fieldset>
    <div class="go" class.crowded={openings.can_stop_replay}>
      <button
        class="primary"
        data-tip="Let the top go"
        data-tip-keys="L"
        disabled={not controls.can_aim}
        on.click={controls.let_go()}
      >
        "Launch"
      </button>
      <button
        data-tip="Watch at four times the speed"
        data-tip-keys="H"
        aria-pressed={clock.is_hurrying}
        on.click={clock.toggle_hurry()}
      >
        <Icon name={icons.fast_forward}/>"Hurry"
      </button>
      if openings.can_stop_replay {
        <button
          autofocus
          data-tip="Leave the replay"
          data-tip-keys="Esc"
          on.click={openings.stop_replay()}
        >
          <Icon name={icons.square}/>"Stop"
        </button>
      }
      <button
        class="clear"
        data-tip="Take the fallen pins out of the house"
        data-tip-keys="C"
        disabled={not controls.can_clear}
        on.click={controls.clear_away()}
      >
        "Clear away"
      </button>
    </div>
  </section>
}

view TipChoice() {
  <div class="choice" role="group" aria-label="Tip">
    for tip in Tip.all {
      <button aria-pressed={tip == controls.launch.tip} on.click={controls.choose_tip(tip)}>
        <TipPicture tip={tip}/>
        {words.tip_name(tip)}
      </button>
    }
    <small>{words.tip_habits(controls.launch.tip)}</small>
  </div>
}

view TipPicture(tip: Tip) {
  <svg viewBox="0 0 32 36" aria-hidden="true">
    <path d="M16 2v9" stroke="#f3dcae" stroke-width="3" stroke-linecap="round"/>
    match tip {
      :needle => <path d="M14 24h4l-2 12z" fill="#dfe6ee"/>
      :bead => <circle cx="16" cy="29" r="4" fill="#bfeaf2"/>
      :cork => <path d="M11 23h10l-1.5 10h-7z" fill="#e0b98a"/>
    }
    <path d="M2 16q10 3 12 10h4q2-7 12-10z" fill="#b9853d"/>
    // A computed fill would add 4 KB to the page's script, and a computed color doesn't.
    <rect
      x="1"
      y="10"
      width="30"
      height="7"
      rx="3"
      fill="currentColor"
      color={colors_for(tip).bright}
    />
  </svg>
}

view SpinChoice() {
  <div class="choice" role="group" aria-label="Spin">
    for spin in Spin.all {
      <button aria-pressed={spin == controls.launch.spin} on.click={controls.choose_spin(spin)}>
        <Icon name={if spin == :clockwise { icons.rotate_cw } else { icons.rotate_ccw }}/>
        {words.spin_name(spin)}
      </button>
    }
    <small>{words.spin_habits(controls.launch.spin)}</small>
  </div>
}

// A slider that has the focus gets the arrow keys, in place of the page's shortcuts.
fn keep_arrows(event: KeyEvent) {
  if event.key.starts_with("Arrow") { event.stop_propagation() }
}

view Sliders() {
  <label class="slider">
    <span>"Aim"</span>
    <input
      type="range"
      aria-label="Aim"
      aria-valuetext={words.aim(controls.launch.aim)}
      min={-widest_aim}
      max={widest_aim}
      value={controls.launch.aim}
      on.input={controls.choose_aim(value)}
      on.keydown={keep_arrows(event)}
    />
    <span class="reading">{words.aim(controls.launch.aim)}</span>
  </label>
  <label class="slider">
    <span>"Throw"</span>
    <input
      type="range"
      aria-label="Throw"
      min="1"
      max={hardest_throw}
      value={controls.launch.throw}
      on.input={controls.choose_throw(value)}
      on.keydown={keep_arrows(event)}
    />
    <span class="reading">"{controls.launch.throw} of {hardest_throw}"</span>
  </label>
}
