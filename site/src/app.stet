import ./game
import ./stage { Stage }

view Page() {
  <main class="dark">
    <Stage/>
    <p id="lit">"{game.lit_count} of {game.room.patches.size}"</p>
  </main>
}
