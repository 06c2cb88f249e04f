import ./corridor { Corridor }
import ./game { Game }
import ./goal { Goal }
import ./lockers { Lockers }
import ./puzzles { yearbook }

view Page() {
  live game = Game(yearbook[0].solution)

  <div class="school">
    <header><a class="name" href="/">"Open, " <span>"Shut,"</span> " Open"</a></header>
    <Corridor>
      view poster() {
        <Goal puzzle={yearbook[0]} caption="Puzzle 1 of {yearbook.size}"/>
      }
      view wall() {
        <Lockers open={@game.wall()} dotted={@game.wrong_doors()}/>
      }
    </Corridor>
  </div>
}
