// The words, counts and controls beside the floor.
import icons { Icon }
import ./paint/glazes { Look }
import ./rules/seeds { Seed }
import ./rules/stock { supply }
import ./rules/tile { Shape }
import ./session

pub view Panel() {
  <aside>
    <header>
      <h1>"Tiles That Never Repeat"</h1>
      <Counts/>
    </header>
    <div class="report" role="status">
      <h2>{session.report.headline}</h2>
      <p>{session.report.advice}</p>
      if session.world.inquiry is not none { <Verdict/> }
    </div>
    <Controls/>
  </aside>
}

view Verdict() {
  <div class="row">
    if session.report.suspect is some(number) {
      <button class="small primary" on.click={session.take_back_from(number)}>
        "Undo from choice {number}"
      </button>
    }
    <button class="small" on.click={session.end_inquiry()}>"Done"</button>
  </div>
}

view Counts() {
  live holes = session.world.growth.holes.count()

  <dl>
    <div><dt>"Laid"</dt><dd>{session.world.arrivals.size.with_commas()}</dd></div>
    <div><dt>"Choices"</dt><dd>{session.world.growth.decisions.size}</dd></div>
    <div><dt>"Holes"</dt><dd class.gold={@holes > 0}>{@holes.with_commas()}</dd></div>
    <Crate shape={:thick} label="Thick left"/>
    <Crate shape={:thin} label="Thin left"/>
  </dl>
}

view Crate(shape: Shape, label: Str) {
  live left = session.world.growth.floor.stock.left(shape)

  <div
    class="crate {shape.name}"
    style.background-size="{@left * 100 / supply(shape)}% 2px, 100% 2px"
  >
    <dt>{label}</dt>
    <dd>{@left.with_commas()}</dd>
  </div>
}

view Controls() {
  <footer>
    <button aria-pressed={session.world.is_held} on.click={session.toggle_hold()}>
      <Icon name={icons.hand}/><span>"Hold growth"</span>
    </button>
    <button disabled={session.world.growth.decisions.is_empty()} on.click={session.take_back()}>
      <Icon name={icons.undo_2}/><span>"Take back"</span>
    </button>
    <button disabled={session.world.camera.is_following} on.click={session.see_all()}>
      <Icon name={icons.scan}/><span>"See all"</span>
    </button>
    <button on.click={session.sow(session.seed)}>
      <Icon name={icons.sprout}/><span>"Start over"</span>
    </button>
    <label>
      <span>"Seed"</span>
      <select value={session.seed} on.change={session.sow(value)}>
        for seed in Seed.all { <option value={seed.name}>{seed.title}</option> }
      </select>
    </label>
    <label>
      <span>"Glaze"</span>
      <select value={session.look} on.change={session.set_look(value)}>
        for look in Look.all { <option value={look.name}>{look.title}</option> }
      </select>
    </label>
  </footer>
}
