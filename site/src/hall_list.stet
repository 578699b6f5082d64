// The row of buttons for choosing a hall.
import ./game
import ./halls/levels { levels }
import ./score { FlameRow }

pub view HallList() {
  <nav aria-label="Halls">
    for i, level in levels key i {
      <button
        class="plain"
        title={level.title}
        aria-label={level.title}
        aria-current={if level.title == game.level.title { "true" }}
        on.click={game.enter(level)}
      >
        "{i + 1}"
        <FlameRow count={game.flames_in(level)}/>
      </button>
    }
  </nav>
}
