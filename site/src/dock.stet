// The strip below the sidewalk.
import icons { Icon }
import ./game
import ./help { Help }
import ./play/street { Tool }
import ./rules/grid
import ./speaker

pub view Dock() {
  <footer class="dock">
    <p class="caption" role="status"><span>{game.caption}</span></p>
    <Tally/>
    <div class="tools" role="group" aria-label="Tools">
      <ToolButton tool={:boot}><Icon name={icons.footprints}/>"Boot"</ToolButton>
      <ToolButton tool={:cart}><Icon name={icons.shopping_cart}/>"Cart"</ToolButton>
      <ToolButton tool={:slide}><Icon name={icons.move}/>"Slide"</ToolButton>
      <ToolButton tool={:broom}><Icon name={icons.brush_cleaning}/>"Broom"</ToolButton>
      <ToolButton tool={:call}><Icon name={icons.person_standing}/>"Call"</ToolButton>
    </div>
    <Options/>
  </footer>
}

view Options() {
  var shows_help = false

  <div class="options">
    <button aria-label="Peek under" aria-pressed={game.is_peeking} on.click={game.toggle_peek()}>
      <Icon name={icons.eye}/><span>"Peek under"</span>
    </button>
    <IconButton
      label={if speaker.is_muted { "Unmute" } else { "Mute" }}
      on.click={speaker.toggle_mute()}
    >
      <Icon name={if speaker.is_muted { icons.volume_x } else { icons.volume_2 }}/>
    </IconButton>
    <IconButton label="Lay a new sidewalk" on.click={game.lay_again()}>
      <Icon name={icons.rotate_ccw}/>
    </IconButton>
    <IconButton label="How it works" on.click={@shows_help = true}>
      <Icon name={icons.info}/>
    </IconButton>
  </div>
  if @shows_help { <Help on.close={@shows_help = false}/> }
}

view IconButton(label: Str, children: view(), ...button) {
  <button class="icon" aria-label={label} data-tip={label} ...>children()</button>
}

view ToolButton(tool: Tool, children: view()) {
  <button aria-pressed={game.tool == tool} on.click={game.pick_up(tool)}>children()</button>
}

view Tally() {
  <dl class="tally">
    <div><dt>"grains under slabs"</dt><dd>{game.buried.with_commas()}</dd></div>
    <div><dt>"washed out"</dt><dd>{game.washed_out.with_commas()}</dd></div>
    <div class="wobbly">
      <dt>"wobbly slabs"</dt><dd>"{game.wobbly} of {grid.cell_count - 1}"</dd>
    </div>
    <div class="people"><dt>"soaked"</dt><dd>{game.soaked.with_commas()}</dd></div>
    <div class="people"><dt>"dry"</dt><dd>{game.dry.with_commas()}</dd></div>
  </dl>
}
