import ./panel { Panel, Story }
import ./stage { Stage }

view Page() {
  <main class="dark">
    <header><h1>"The Swelling Mountain"</h1></header>
    <Story/>
    <Stage/>
    <Panel/>
  </main>
}
