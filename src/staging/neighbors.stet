// Offers each trial what's beside the installed folder, by making the folder above the trial's
// add-ons a stand-in for the real one.
import io
import ../rescue { Layout }
import ../routes { Bounds, Part }
import ../workspace_names { trial_folder }
import ./area { Area }
import ./stand_ins { Root, StandIns }

pub type Neighbors {
  bounds: Bounds,
  // What was built for the latest trial.
  stand_ins: StandIns,
  // Once a survey has failed, the rest of the run goes without them.
  pub readonly are_withheld: Bool = false,
}

pub fn Neighbors.new(area: Area, records: Path) -> Neighbors {
  bounds = Bounds { ..area.bounds(), uncounted: io.real_path(records) }
  Neighbors { bounds, stand_ins: StandIns.new() }
}

// Plans their stand-in. If that can't be done, it withholds them from now on, and plans nothing.
pub fn Neighbors.survey(edit self) -> List<(Text, Part)> {
  if @are_withheld { return [] }
  routes.plan_neighbors(@bounds) else {
    @are_withheld = true
    return []
  }
}

// They're surveyed for every trial, since the one before may have added a file that an add-on
// needs, or a way back.
pub fn Neighbors.offer(edit self, area: Area) {
  var plan = @survey()

  // The trial's own add-on folder takes the installed one's place.
  plan.retain(((path, _)) => area.links_folder.strip_prefix(trial_folder) != path)

  root = Root { place: trial_folder, address: trial_folder, way: "" }
  @stand_ins = StandIns.new()
  @stand_ins.build(area, root, plan, place => "{area.links_folder}{place}")
}

pub fn Neighbors.add_to(self, edit layout: Layout) { @stand_ins.add_to(edit layout, trial_folder) }
