import widgets/tooltips { Tooltips }
import ./panel { Panel, Story }
import ./stage { Stage }
import ./trail { Trail }

view Page() {
  <main class="dark">
    <header><h1>"The Swelling Mountain"</h1><Trail/></header>
    <Story/>
    <Stage/>
    <Panel/>
    <Tooltips/>
  </main>
}
