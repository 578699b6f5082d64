// The row of buttons for choosing a hall.
import icons { Icon }
import ./address_bar
import ./halls/levels { Level, levels }
import ./nights
import ./play/open_hall
import ./saving/saved_bests
import ./score { FlameRow }

// A saved walk has no flames until there's a hall to walk it in.
task show_tonights_flames {
  run while saved_bests.has_played(nights.today)
  restart on nights.today

  _ = nights.level(nights.today)
}

pub view HallList() {
  <nav aria-label="Halls">
    for i, level in levels key i {
      <Niche title={level.title} level={level} on.click={address_bar.choose(:hall(i + 1))}>
        "{i + 1}"
      </Niche>
    }
    <Niche
      title="Tonight's hall"
      level={nights.made.get(nights.today)}
      on.click={address_bar.choose_tonight()}
    >
      <Icon name={icons.moon}/>
    </Niche>
  </nav>
}

// `level` is none for a hall that hasn't been made yet.
view Niche(title: Str, level: Level?, children: view(), on.click) {
  <button
    class="plain hall-button"
    data-tip={title}
    aria-label={title}
    aria-current={if level?.title == open_hall.level.title { "true" }}
    on.click={on.click()}
  >
    children()
    if level is some(made) { <FlameRow count={saved_bests.flames_in(made)}/> }
  </button>
}
