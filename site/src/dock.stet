// The strip below the sidewalk.
import ./game
import ./rules/grid

pub view Dock() {
  <footer class="dock">
    <Tally/>
  </footer>
}

view Tally() {
  <dl class="tally">
    <div><dt>"grains under slabs"</dt><dd>{game.buried.with_commas()}</dd></div>
    <div><dt>"washed out"</dt><dd>{game.washed_out.with_commas()}</dd></div>
    <div><dt>"wobbly slabs"</dt><dd>"{game.wobbly} of {grid.cell_count - 1}"</dd></div>
  </dl>
}
