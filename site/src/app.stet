import widgets/toasts { ToastList }
import widgets/tooltips { Tooltips }
import ./keys
import ./panel { Panel, Story }
import ./stage { Stage }
import ./trail { Trail }
import ./wilds { Grades }

view Page() {
  <main class="dark" on.keydown={keys.press(event)}>
    <header><h1>"The Swelling Mountain"</h1><Trail/><Grades/></header>
    <Story/>
    <Stage/>
    <Panel/>
    <Tooltips/>
    <ToastList/>
  </main>
}
