import ./scene { Scene }
import ./season { Wedding }

view Page() {
  <main class="dark">
    <h1>"Anywhere but the Cake"</h1>
    <Scene board={Wedding.ada.deal().board}/>
  </main>
}
