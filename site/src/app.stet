import site
import widgets/toasts { ToastList }
import widgets/tooltips { Tooltips }
import ./aiming
import ./keys
import ./panel { Panel, Story }
import ./peaks { Peaks }
import ./stage { Stage }
import ./wilds { Grades }

// As JavaScript, the hardest wild mountains and hints would take a phone over two seconds.
const config = site.Config {
  wasm: ["site/src/rules/hints", "site/src/rules/wild/maker"],
  small_wasm: ["site/src/rules/wild/maker"],

  // The script there only checks for WebAssembly, and reads no attributes.
  permissions: [:script_reads(:in_index_html, :only_text)],
}

view Page() {
  <main
    class="dark"
    on.keydown={keys.press(event)}
    on.pointerenter={aiming.track_mouse(event)}
    on.pointermove={aiming.track_mouse(event)}
    on.pointerleave={aiming.lose_mouse()}
  >
    <header><h1>"The Swelling Mountain"</h1><Peaks/><Grades/></header>
    <Story/>
    <Stage/>
    <Panel/>
    <Tooltips/>
    <ToastList/>
  </main>
}
