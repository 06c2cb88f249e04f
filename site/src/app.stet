import ./play { Play }
import ./puzzles { yearbook }

view School(children: view()) {
  <div class="school">
    <header><a class="name" href="/">"Open, " <span>"Shut,"</span> " Open"</a></header>
    children()
  </div>
}

view Page() at "/" in School {
  <title>"Open, Shut, Open"</title>
  <Play puzzle={yearbook[0]} caption="Puzzle 1 of {yearbook.size}"/>
}
