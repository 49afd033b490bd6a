// The chosen pair's Punnett squares, a gene at a time, with the waiting kits beside them.
import icons { Icon }
import widgets/dialog { Dialog }
import widgets/tabs
import ../penciling
import ../rules/cards { Card }
import ../rules/fairs { Pick }
import ../rules/game { Game }
import ../rules/genes { Gene }
import ../rules/pencil { Column }
import ../rules/readings { Subject }
import ../rules/squares { Side }
import ../rules/words
import ./beads { GeneBeads, OneBead, Pencil }
import ./portrait { Name }

// This is only drawn while there's a pair, so the dialog closes if another tab takes theirs away.
pub view Squares(game: Game, pick: Pick) {
  var is_open = false

  <button class="opener" on.click={@is_open = true}><Icon name={icons.grid_2x2}/>"Squares"</button>
  if @is_open {
    <Sheet game={game} pick={pick} on.close={@is_open = false}/>
  }
}

view Sheet(game: Game, pick: Pick, on.close) {
  var gene = Gene.spots
  live kits = readings.waiting(game)
  doe = Subject.of(game.visit().fair.does[pick.doe], game.level)
  buck = Subject.of(game.visit().fair.bucks[pick.buck], game.level)

  <Dialog class="squares" aria-label="Squares" on.close={on.close()}>
    <header>
      <h2>"{doe.card.name} and {buck.card.name}"</h2>
      <button on.click={on.close()}>"Close"</button>
    </header>
    <tabs.Tabs
      id="genes"
      aria-label="Genes"
      items={game.level.genes()}
      selected={@gene}
      on.select={@gene = value}
    >
      view label(item) { {item.label} }
    </tabs.Tabs>
    <tabs.Panel id="genes">
      <div class="sheet">
        <Square doe={doe} buck={buck} gene={@gene}/>
        <Kits kits={@kits} gene={@gene}/>
      </div>
    </tabs.Panel>
  </Dialog>
}

view Square(doe: Subject, buck: Subject, gene: Gene) {
  (hers, his) = (penciling.column(doe, gene), penciling.column(buck, gene))
  cells = squares.square(hers.guessed(), his.guessed())
  odds = squares.odds(cells)

  <table class="square" aria-label="{gene.label} square">
    <thead>
      <tr>
        <td></td>
        for side in Side.all {
          <th scope="col"><Heading card={buck.card} column={his} side={side}/></th>
        }
      </tr>
    </thead>
    <tbody>
      for side in Side.all {
        <tr>
          <th scope="row"><Heading card={doe.card} column={hers} side={side}/></th>
          for cell in cells.filter(one => one.hers == side) key cell.his {
            <td>
              <span class="pair">
                <OneBead column={hers} side={cell.hers}/>
                <OneBead column={his} side={cell.his}/>
              </span>
              <span class="looks">{words.kits(cell.looks, cell.sex)}</span>
            </td>
          }
        </tr>
      }
    </tbody>
  </table>
  <p class="summary" role="status">
    if odds.is_empty() {
      <span class="muted">"Press a “?” at the square's edge to pencil in a guess."</span>
    } else {
      <b class="odds">{words.odds(odds)}</b>
    }
  </p>
}

view Heading(card: Card, column: Column, side: Side) {
  <span class="heading" data-name={card.name}>
    <Name card={card}/>
    <span class="slot">
      <OneBead column={column} side={side}/>
      if side == :second and not column.offer.is_empty() { <Pencil card={card} column={column}/> }
    </span>
  </span>
}

// Whether they fit the square is for the player to say.
view Kits(kits: [Subject], gene: Gene) {
  <aside class="kits" aria-label="The waiting kits">
    <h3>"The kits"</h3>
    for kit in kits key kit.card.name {
      <div data-name={kit.card.name}>
        <Name card={kit.card}/>
        <GeneBeads card={kit.card} column={penciling.column(kit, gene)}/>
      </div>
    }
  </aside>
}
