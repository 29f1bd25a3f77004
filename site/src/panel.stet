// The words, counts and controls beside the floor.
import icons { Icon }
import widgets/menus
import ./commands
import ./keeping
import ./paint/glazes { Glaze }
import ./rules/seeds { Seed }
import ./rules/stock { supply }
import ./rules/tile { Shape }
import ./session

pub view Panel() {
  <aside>
    <header>
      <h1>"Tiles That Never Repeat"</h1>
      <Counts/>
    </header>
    <div class="report" role="status">
      <div class="words">
        <h2>{session.report.headline}</h2>
        <p>{session.report.advice}</p>
        if session.report.verdict is some(verdict) { <p class="verdict">{verdict}</p> }
        if session.notice is some(notice) { <p class="notice">{notice.words}</p> }
        if keeping.has_failed { <p class="notice">"This browser won't save your floors."</p> }
      </div>
      if session.world.trace is not none { <Answers/> }
    </div>
    <Controls/>
  </aside>
}

view Answers() {
  <div class="answers">
    if session.report.fatal_choice is some(number) {
      <button class="small primary" on.click={session.take_back_from(number)}>
        "Undo from choice {number}"
      </button>
    }
    <button class="small done" on.click={session.end_trace()}>"Done"</button>
  </div>
}

view Counts() {
  live holes = session.world.growth.holes.count()

  <dl>
    <div><dt>"Laid"</dt><dd>{session.world.arrivals.size.with_commas()}</dd></div>
    <div><dt>"Choices"</dt><dd>{session.world.growth.decisions.size}</dd></div>
    <div><dt>"Holes"</dt><dd class.gold={@holes > 0}>{@holes.with_commas()}</dd></div>
    <Crate shape={:thick} label="Thick left"/>
    <Crate shape={:thin} label="Thin left"/>
  </dl>
}

view Crate(shape: Shape, label: Str) {
  live left = session.world.growth.floor.stock.left(shape)

  <div
    class="crate {shape.name}"
    style.background-size="{@left * 100 / supply(shape)}% 2px, 100% 2px"
  >
    <dt>{label}</dt>
    <dd>{@left.with_commas()}</dd>
  </div>
}

view Controls() {
  live has_choices = session.world.offer is some(offer) and not offer.tiles.is_empty()

  <footer>
    <Tool
      icon={icons.dices}
      label="Random pick"
      disabled={not @has_choices}
      on.click={session.pick_at_random()}
    />
    <Tool
      icon={icons.hand}
      label="Hold growth"
      aria-pressed={session.world.is_held}
      on.click={session.toggle_hold()}
    />
    <Tool
      icon={icons.undo_2}
      label="Take back"
      disabled={not session.world.can_take_back()}
      on.click={session.take_back()}
    />
    <Tool
      icon={icons.redo_2}
      label="Redo"
      disabled={not session.world.can_redo()}
      on.click={session.redo()}
    />
    <Tool icon={icons.sprout} label="Start over" on.click={session.start_over(session.world.seed)}/>
    <Tool
      icon={icons.scan}
      label="See all"
      disabled={session.world.camera.is_following}
      on.click={session.see_all()}
    />
    <Tool icon={icons.link} label="Copy link" on.click={session.copy_link()}/>
    <EarlierFloors/>
    <Tool icon={icons.info} label="How it works" on.click={commands.show_help()}/>
    <label class="stop">
      <input
        type="checkbox"
        role="switch"
        checked={keeping.stops_at_first_hole}
        on.change={keeping.set_stops_at_first_hole(checked)}
      />
      "Stop at first hole"
    </label>
    <label>
      <span>"Seed"</span>
      <select value={session.world.seed} on.change={session.start_over(value)}>
        for seed in Seed.all { <option value={seed.name}>{seed.title}</option> }
      </select>
    </label>
    <label>
      <span>"Glaze"</span>
      <select value={session.glaze} on.change={session.set_glaze(value)}>
        for glaze in Glaze.all { <option value={glaze.name}>{glaze.title}</option> }
      </select>
    </label>
  </footer>
}

view EarlierFloors() {
  <menus.Menu class="earlier" disabled={keeping.shelf.earlier.is_empty()}>
    view label() { <Icon name={icons.history}/><span>"Earlier floors"</span> }
    for floor in keeping.shelf.earlier key floor.code() {
      recipe = floor.recipe
      <menus.MenuItem on.click={session.open_earlier(floor)}>
        "{recipe.seed.title}, {recipe.choices.size.with_noun("choice", "choices")}"
      </menus.MenuItem>
    }
  </menus.Menu>
}

view Tool(icon: icons.Drawing, label: Str, ...button) {
  <button ...><Icon name={icon}/><span>{label}</span></button>
}
