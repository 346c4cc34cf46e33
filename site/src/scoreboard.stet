// How the game stands: the turns that are left, and what the island is worth.
import icons { Icon }
import ./future
import ./looking
import ./play
import ./rules/score { Prize }

// The island that's scored. The future has no forecast, since the flow has hardened there.
live scored = future.shown_island?.tiles else looking.shown_tiles
live forecast = if future.shown_island is none { play.forecast } else { none }

pub view Timeline() {
  live turns_done = looking.shown_turn
  live supplies = play.game.supplies

  <section class="timeline">
    <header>
      <h2>
        if play.game.is_over() {
          "After {@turns_done.with_noun("turn", "turns")}"
        } else {
          "Turn {@turns_done + 1} of {@supplies.size}"
        }
      </h2>
      if not play.game.is_over() and @supplies.get(@turns_done + 1) is some(next) {
        <small>"{next} lava next turn"</small>
      }
    </header>
    <ol aria-label="Lava in each turn">
      for turn, supply in @supplies key turn {
        <li
          class.past={turn < @turns_done}
          aria-current={turn == @turns_done}
          style.height="{8 + supply * 2}px"
        >
          "{supply}"
        </li>
      }
    </ol>
  </section>
}

pub view Score() {
  live total = score.total(@scored)
  live next_rank = score.next_rank(score.total(looking.shown_tiles))

  <section class="score">
    <header>
      <h2>"Score"</h2>
      if @forecast is some(tiles) {
        <small class="forecast">"{score.total(tiles)} once it hardens"</small>
      }
      <strong class="total">"{@total}"</strong>
    </header>
    <ul>
      for prize in Prize.all { <Row prize={prize}/> }
    </ul>
    <p class="goal">
      if not play.game.is_over() and @next_rank is some(rank) {
        <small>"Finish on {rank.from} for “{rank.title}”"</small>
      }
      if play.best_score > 0 { <small class="best">"Best {play.best_score}"</small> }
    </p>
  </section>
}

view Row(prize: Prize) {
  live count = score.count(@scored, prize)
  live change = @forecast.map(tiles => score.count(tiles, prize) - @count) else 0

  <li class="prize-{prize.name}">
    match prize {
      :land => <Icon name={icons.mountain}/>
      :old_forest => <Icon name={icons.trees}/>
      :butterflies => <Butterfly/>
      :honeycreepers => <Icon name={icons.bird}/>
    }
    <div>
      <span class="tally">
        "{prize.label} × {@count}"
        if @change > 0 { <b class="gain">" +{@change}"</b> }
        if @change < 0 { <b class="loss">" −{-@change}"</b> }
      </span>
      <small>"{prize.points} {prize.rule}"</small>
    </div>
    <span class="points">"{@count * prize.points}"</span>
  </li>
}

// The icons have no butterfly, so this one is drawn in their style.
view Butterfly() {
  <svg
    viewBox="0 0 24 24"
    width="22"
    height="22"
    fill="none"
    stroke="currentColor"
    stroke-width="1.5"
    aria-hidden="true"
  >
    <path d="M12 7v12M12 12C9 2 1 3 3 10q1 3 6 3c-7 2-2 12 3 2c5 10 10 0 3-2q5 0 6-3C23 3 15 2 12 12"/>
  </svg>
}
