// The row of buttons for choosing a hall.
import icons { Icon }
import ./game
import ./halls/levels { Level, levels }
import ./score { FlameRow }

pub view HallList() {
  <nav aria-label="Halls">
    for i, level in levels key i {
      <Niche title={level.title} level={level} on.click={game.enter(level)}>"{i + 1}"</Niche>
    }
    <Niche title="Tonight's hall" level={game.tonight} on.click={game.enter_tonight()}>
      <Icon name={icons.moon}/>
    </Niche>
  </nav>
}

// `level` is none for a hall that hasn't been made yet.
view Niche(title: Str, level: Level?, children: view(), on.click) {
  <button
    class="plain"
    data-tip={title}
    aria-label={title}
    aria-current={if level?.title == game.level.title { "true" }}
    on.click={on.click()}
  >
    children()
    if level is some(made) { <FlameRow count={game.flames_in(made)}/> }
  </button>
}
