import site
import ./paper { Paper }

const config = site.Config { wasm: ["site/src/studio"] }

view Page() {
  <main><Paper/></main>
}
