// The strip below the sidewalk.
import icons { Icon }
import ./game
import ./play/street { Tool }
import ./rules/grid

pub view Dock() {
  <footer class="dock">
    <p class="caption" role="status">{game.caption}</p>
    <Tally/>
    <div class="tools" role="group" aria-label="Tools">
      <ToolButton tool={:boot}><Icon name={icons.footprints}/>"Boot"</ToolButton>
      <ToolButton tool={:cart}><Icon name={icons.shopping_cart}/>"Cart"</ToolButton>
      <ToolButton tool={:slide}><Icon name={icons.move}/>"Slide"</ToolButton>
      <ToolButton tool={:broom}><Icon name={icons.brush_cleaning}/>"Broom"</ToolButton>
    </div>
    <div class="options">
      <button aria-pressed={game.is_peeking} on.click={game.toggle_peek()}>
        <Icon name={icons.eye}/>"Peek under"
      </button>
    </div>
  </footer>
}

view ToolButton(tool: Tool, children: view()) {
  <button aria-pressed={game.tool == tool} on.click={game.pick_up(tool)}>children()</button>
}

view Tally() {
  <dl class="tally">
    <div><dt>"grains under slabs"</dt><dd>{game.buried.with_commas()}</dd></div>
    <div><dt>"washed out"</dt><dd>{game.washed_out.with_commas()}</dd></div>
    <div><dt>"wobbly slabs"</dt><dd>"{game.wobbly} of {grid.cell_count - 1}"</dd></div>
  </dl>
}
