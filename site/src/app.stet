import icons { Icon }
import widgets/dialog
import ./play
import ./sound
import ./views/board { Board }
import ./views/ending { Ending }
import ./views/guest_book { GuestBook }
import ./views/launcher { Launcher }
import ./views/scoreboard { Scoreboard }
import ./views/street { Street }

view Page() {
  <main class="dark">
    <header>
      <h1>"The Top Goes Visiting"</h1>
      <SoundButton/>
    </header>
    <div class="board"><Board/></div>
    <div class="panel">
      <Street/>
      <Scoreboard/>
      if play.phase == :finished { <Ending/> } else { <Launcher/> }
      <GuestBook/>
    </div>
    <dialog.ConfirmDialog/>
  </main>
}

view SoundButton() {
  <button
    class="ghost icon"
    aria-label={if sound.is_muted { "Turn the sound on" } else { "Turn the sound off" }}
    on.click={sound.toggle_mute()}
  >
    <Icon name={if sound.is_muted { icons.volume_x } else { icons.volume_2 }}/>
  </button>
}
