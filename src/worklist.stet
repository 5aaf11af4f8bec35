// Shares out the patches into those that a roller can still save, and the rest.
import ./grid { Strip, has_outlooks }
import ./outlook { Outlook }
import ./patches { Patch }
import ./totals { cells_short_of }

pub data Job { patch: Patch, outlook: Outlook }

// `open` has the most urgent first. Its ties, and `lost`, are in order along the road.
pub data Worklist { open: List<Job>, lost: List<Job> }

pub fn Worklist.new(strips: [Strip], required: Int) -> Worklist {
  proved require has_outlooks(strips, required)
  claim result.open.sum(job => job.patch.cells) + result.lost.sum(job => job.patch.cells)
    == cells_short_of(strips, required)
  claim every job in result.open {
    job.patch.outlook == job.outlook and job.outlook.condition is :open
  }

  claim every job in result.lost {
    job.patch.outlook == job.outlook and job.outlook.condition is not :open
  }

  all = patches.find(strips, required)
  var open = List<Job>(), lost = List<Job>()
  for at, patch in all {
    invariant open.sum(job => job.patch.cells) + lost.sum(job => job.patch.cells)
      == all[..at].sum(each => each.cells)

    job = Job(patch)
    if job.outlook.condition is :open { open.push(job) } else { lost.push(job) }
  }

  Worklist { open: open.sorted_by(job => job.outlook.roll_by), lost }
}

fn Job.new(patch: Patch) -> Job {
  proved require patch.outlook is not none

  Job { patch, outlook: patch.outlook else panic("the `proved require` rules this out") }
}
