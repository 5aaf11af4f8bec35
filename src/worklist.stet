// Shares out the patches into those that a roller can still save, and the rest.
import ./grid { Strip }
import ./outlook { Outlook }
import ./patches { Patch }
import ./totals { cells_short_of }

// `open` has the most urgent first. Its ties, and `lost`, are in order along the road.
pub data Worklist { open: List<Patch>, lost: List<Patch> }

// The strips are from a survey that had a timing.
pub fn Worklist.new(strips: [Strip], required: Int) -> Worklist {
  claim result.open.sum(patch => patch.cells) + result.lost.sum(patch => patch.cells)
    == cells_short_of(strips, required)
  claim every patch in result.open { patch.outlook?.condition == :open }
  claim every patch in result.lost { patch.outlook?.condition != :open }

  all = patches.find(strips, required)
  var open = List<Patch>(), lost = List<Patch>()
  for at, patch in all {
    invariant open.sum(each => each.cells) + lost.sum(each => each.cells)
      == all[..at].sum(each => each.cells)

    if outlook_of(patch).condition is :open { open.push(patch) } else { lost.push(patch) }
  }

  Worklist { open: open.sorted_by(patch => outlook_of(patch).roll_by), lost }
}

pub fn outlook_of(patch: Patch) -> Outlook { patch.outlook else panic("the survey had a timing") }
