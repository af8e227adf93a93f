import widgets/dialog
import ./play
import ./views/board { Board }
import ./views/ending { Ending }
import ./views/guest_book { GuestBook }
import ./views/launcher { Launcher }
import ./views/scoreboard { Scoreboard }
import ./views/street { Street }

view Page() {
  <main class="dark">
    <header><h1>"The Top Goes Visiting"</h1></header>
    <div class="board"><Board/></div>
    <div class="panel">
      <Street/>
      <Scoreboard/>
      if play.phase == :finished { <Ending/> } else { <Launcher/> }
      <GuestBook/>
    </div>
    <dialog.ConfirmDialog/>
  </main>
}
