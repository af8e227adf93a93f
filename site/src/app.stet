import ./views/board { Board }
import ./views/launcher { Launcher }

view Page() {
  <main class="dark">
    <header><h1>"The Top Goes Visiting"</h1></header>
    <div class="board"><Board/></div>
    <div class="panel"><Launcher/></div>
  </main>
}
