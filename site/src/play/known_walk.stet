// Whether the known walk is shown. It's hidden while the rival is watched, and then comes back.
import ./open_hall
import ./rivalry
import ../rules/geometry { Point }

pub var is_wanted = false
pub live is_shown = @is_wanted and not rivalry.is_watching
pub live dots: List<Point> = if @is_shown { open_hall.level.hall.known_route.corners } else { [] }

pub fn toggle() {
  if not rivalry.is_watching { @is_wanted = not @is_wanted }
}

pub fn hide() { @is_wanted = false }
