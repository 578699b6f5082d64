// The walk that the plan shows, which is the rival's while that's watched, and else the player's.
import ./drawing
import ./open_hall
import ./rivalry
import ../halls/wedge

pub live walk = rivalry.watched?.walk else drawing.editor.walk

pub live wax =
  open_hall.level.hall.wax_of(if rivalry.is_watching { :full } else { drawing.editor.candle })

pub live visitor = open_hall.room.seats[rivalry.watched?.draft.seat else drawing.editor.draft.seat]

pub live wedges =
  open_hall.room.patches.map(patch => wedge.outline(open_hall.room, patch, @visitor))

pub live hidden_count = @wedges.count(outline => outline.is_empty())
