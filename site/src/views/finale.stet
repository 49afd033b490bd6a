// The family album, which plays forward from the founders once the game is over.
import icons { Icon }
import ../playback
import ../rules/game { Game }
import ../rules/genes { Gene, Sex }
import ../rules/story { Chapter }
import ../rules/words
import ./beads { Bead }
import ./creature { Creature }
import ./meadow { Meadow }

pub view Finale(game: Game, on.another) {
  live chapter = story.chapter(game, playback.at)

  <section class="finale" aria-label="The family album">
    <header>
      <h2 id="stage" tabindex="-1">"The family album"</h2>
      <Controls/>
    </header>
    if @chapter is some(chapter) {
      <Photograph key={playback.at} chapter={chapter} genes={game.level.genes()}/>
      <div class="caption" role="status">
        <p>{chapter.caption}</p>
        if chapter.aside is some(aside) { <p class="muted">{aside}</p> }
      </div>
    }
    if playback.at == 0 { <DebtsPaid/> }
    <footer>
      <Ribbons game={game}/>
      <button class="primary" on.click={on.another()}>"Meet another litter"</button>
    </footer>
  </section>
}

view Controls() {
  is_last = playback.page == playback.last_page

  <div class="controls">
    <span class="folio">"Page {playback.page + 1} of {playback.last_page + 1}"</span>
    <button
      class="icon"
      aria-label="Earlier page"
      aria-disabled={playback.page == 0}
      on.click={playback.turn_to(playback.page - 1)}
    >
      <Icon name={icons.chevron_left}/>
    </button>
    <button on.click={playback.play_or_pause()}>
      if playback.is_playing { "Pause" } else if is_last { "Play again" } else { "Play" }
    </button>
    <button
      class="icon"
      aria-label="Later page"
      aria-disabled={is_last}
      on.click={playback.turn_to(playback.page + 1)}
    >
      <Icon name={icons.chevron_right}/>
    </button>
  </div>
}

// Under each kit are the beads that it had from each parent.
view Photograph(chapter: Chapter, genes: [Gene]) {
  <figure class="photograph">
    <div class="print">
      <Meadow season={:spring} runs_forward={true}/>
      <div class="parents">
        <Creature card={chapter.mother.card} age={:grown}/>
        <Creature card={chapter.father.card} age={:grown}/>
      </div>
      <div class="kits">
        for place, kit in chapter.kits key place {
          <div style.animation-delay="{600 + place * 450}ms">
            <Creature card={kit.card} age={:newborn}/>
          </div>
        }
      </div>
    </div>
    <figcaption>
      <div class="givers">
        <span>"from {chapter.mother.card.name}"</span>
        <span>"from {chapter.father.card.name}"</span>
      </div>
      for place, kit in chapter.kits key place {
        <div class="gifts">
          <b>{kit.card.name}</b>
          for sex in Sex.all {
            alleles = genes.map(gene => kit.genome.at(gene).copy_from(sex))
            label = "From the {words.parent(sex)}: {alleles.map(allele => allele.name).join(", ")}"
            <span role="img" aria-label={label} data-tip={label}>
              for allele in alleles { <Bead allele={allele}/> }
            </span>
          }
        </div>
      }
    </figcaption>
  </figure>
}

view DebtsPaid() {
  <div class="paid">
    <h3>"Every debt is paid"</h3>
    <div class="traits">
      for debt in playback.paid {
        <button
          class="small"
          aria-pressed={playback.traced == debt.look}
          on.click={playback.trace_back(debt.look)}
        >
          for allele in debt.beads { <Bead allele={allele}/> }
          {debt.look}
        </button>
      }
    </div>
    <div class="trail" role="status">
      if playback.trail is some(trail) {
        for at, sentence in trail.sentences key at { <p>{sentence}</p> }
      } else {
        <p class="muted">"Pick a trait to see who carried it down the tree."</p>
      }
    </div>
  </div>
}

// A visit earns a ribbon if the first pair that was proposed was accepted.
view Ribbons(game: Game) {
  won = game.visits.count(visit => visit.refused.is_empty())
  refusals = game.visits.sum(visit => visit.refused.size)

  <span class="ribbons" aria-hidden="true">
    for at, visit in game.visits key at {
      <span class.won={visit.refused.is_empty()}><Icon name={icons.award}/></span>
    }
  </span>
  <p class="score">
    "Right the first time at {won} of {game.visits.size} fairs."
    if refusals > 0 { " You had {refusals.with_noun("pair", "pairs")} refused." }
  </p>
}
