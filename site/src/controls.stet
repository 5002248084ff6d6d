// The panel beside the paper.
import icons { Icon }
import ./easel
import ./gesture { Tool }
import ./help { Help }
import ./splash { Liquid }
import ./studio { Air }

pub view Controls() {
  <div class="controls">
    <fieldset class="tools">
      <legend>"Paint with"</legend>
      for tool in Tool.all {
        <Choice
          group="tool"
          is_chosen={tool == easel.brush.tool}
          on.choose={easel.choose_tool(tool)}
        >
          <svg viewBox="0 0 32 32" aria-hidden="true"><path d={outline_of(tool)}/></svg>
          {tool.label}
        </Choice>
      }
      <button class="plain margin" on.click={easel.send(:wax_margin)}>
        <Icon name={icons.square_square}/>"Wax margin"
      </button>
    </fieldset>
    <fieldset>
      <legend>"Pour"</legend>
      for liquid in Liquid.all {
        <Choice
          group="liquid"
          is_chosen={liquid == easel.brush.liquid}
          on.choose={easel.choose_liquid(liquid)}
        >
          <span class="cup cup-{liquid.name}"></span>
          {liquid.label}
        </Choice>
      }
    </fieldset>
    <label class="size">
      "Size"
      <input
        type="range"
        min="1"
        max="10"
        value={Int(easel.brush.size)}
        on.input={easel.choose_size(value)}
      />
    </label>
    <fieldset>
      <legend>"Drying"</legend>
      for air in Air.all {
        <Choice group="air" is_chosen={air == easel.air} on.choose={easel.choose_air(air)}>
          {air.label}
        </Choice>
      }
    </fieldset>
    <dl class="reading">
      <div><dt>"Wet pools"</dt><dd>"{easel.status.reading.pools}"</dd></div>
      <div><dt>"Water left"</dt><dd>{easel.status.reading.milliliters()}</dd></div>
      <div><dt>"Grounds settled"</dt><dd>{easel.status.reading.settled()}</dd></div>
    </dl>
    <Help/>
  </div>
}

view Choice(group: Literal, is_chosen: Bool, on.choose, children: view()) {
  <label class="choice">
    <input type="radio" name={group} checked={is_chosen} on.change={on.choose()}/>
    children()
  </label>
}

table outline_of(tool: Tool) -> Literal {
  :spill   => "M4 13c0-6 7-9 11-6s5 3 8 3c7 1 7 10 2 12-3 1-4 5-10 4S4 20 4 13zM10 14c0-3 3-3 5-1s7 1 6 4-3 4-6 3-5-3-5-6z"
  :spoon   => "M28 4 16 16c-2-3-7-2-10 1s-3 7-1 9 6 2 9-1 4-7 2-9"
  :drips   => "M13 4c3 6 7 9 7 14a7 7 0 0 1-14 0c0-5 4-8 7-14zM25 22a2.5 2.5 0 1 0 .01 0zM25 9a1.5 1.5 0 1 0 .01 0z"
  :cup     => "M5 8h18v7a9 9 0 0 1-18 0zM23 10h2a3.5 3.5 0 0 1 0 7h-2.2M4 27h21"
  :wax     => "M4 28l2.5-8.5L22 4l6 6-15.5 15.5zM6.5 19.5l6 6M10 16l6 6M18.5 7.5l6 6"
  :scraper => "M3 19l10 10 6-12 9-9a2.8 2.8 0 0 0-4-4l-9 9zM15 13l4 4M6.5 17.5l8 8"
}
