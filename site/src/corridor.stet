// The scene that a wall stands in: a poster on its left, a panel on its right, and the floor.

pub view Corridor(poster: view(), wall: view(), panel: view(), floor: view(), ...main) {
  <main class="corridor" ...>
    <section class="poster">poster()</section>
    <div class="wall">wall()</div>
    <section class="panel">panel()</section>
    <div class="floor">floor()</div>
  </main>
}
