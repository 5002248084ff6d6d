import site
import widgets/toasts
import ./actions { Actions }
import ./controls { Controls }
import ./easel
import ./gesture { Tool }
import ./keys
import ./paper { Paper }
import ./question { Question }
import ./splash { Liquid }

const config = site.Config { wasm: ["site/src/studio"] }

view Page() {
  <main class="cafe dark" on.keydown={keys.press(event)}>
    <header>
      <h1><small>"Painting with "</small>"Coffee Rings"</h1>
      <p>
        "Pour, and watch it dry into rims and tide lines. Pour again while it's wet to change what it leaves."
      </p>
    </header>
    <Actions/>
    <div class="table">
      <Paper/>
      <p class="hint">
        if easel.status.has_refused_margin {
          <strong role="alert">
            "No margin, since coffee was wet there. Let it dry, and press Wax margin again."
          </strong>
        } else if easel.status.study is some(study) {
          "Now pouring: {study.label}. Touch the paper to take over, or start a fresh sheet."
        } else if easel.has_paused_itself {
          "Paused, because your painting was still wet when you left it. Choose Room air to let it dry."
        } else {
          {hint(easel.brush.tool, easel.brush.liquid)}
        }
      </p>
    </div>
    <Controls/>
    if easel.status.is_asking { <Question/> }
    <toasts.ToastList/>
  </main>
}

table hint(tool: Tool, liquid: Liquid) -> Str {
  :wax     | _      => "Drag to draw in wax. It dams a spill, and keeps the paper under it as it is."
  :scraper | _      => "Drag to scrape wax off. The coffee stays where it is."
  _        | :water => "Water thins wet coffee, and lifts the dried grounds that it covers."
  :spill   | _      => "Hold to spread a pool. Drag to draw a neck, which will dry first."
  :spoon   | _      => "Drag to trail a fine line, or to lead one puddle into another."
  :drips   | _      => "Tap to flick a few drips. Hold or drag for more."
  :cup     | _      => "Press to set the cup down. Drag for a chain of rings."
}
