// A trial mustn't be given a folder from which the installed add-ons can be reached. It gets a
// stand-in: a folder of links to what that one holds, with each way back redirected. routes.stet
// plans those, and this module builds them.
import io
import ../paths { parent_of, part_below }
import ../rescue { Layout }
import ../routes { Part }
import ./area { Area }

// What a plan's paths start from, which is an add-on's copy or the folder above the add-ons.
pub data Root {
  // Where it is in the workspace.
  place: Text,
  // A path in the workspace that leads to it even after it has been moved.
  address: Text,
  // How the program gets to it from the folder above the add-ons, as in "" or "/a/b".
  way: Text,
}

// What has been built under one root, so that a rescue can tell it from what the program leaves.
// The fields are as in a `Layout`, but by paths like "" or "/a/b" from the root, which may move.
pub type StandIns { folders: Map<Text, Text> = Map(), links: Map<Text, Text> = Map() }

pub fn StandIns.new() -> StandIns { StandIns {} }

// `redirect` gives the path in the workspace that replaces a place in the installed folder.
pub fn StandIns.build(
  edit self,
  area: Area,
  root: Root,
  plan: [(Text, Part)],
  redirect: fn(Str) -> Text,
) {
  for (path, part) in plan {
    target = match part {
      :folder(real) => {
        io.make_folders(area.own("{root.place}{path}"), durable: false)
        real_way = part_below(real, parent_of(area.real_installed))
        @folders[path] = real_way else "{root.way}{path}"
        continue
      }
      :way_out(real) => copy real
      :way_back(place) => area.absolute(redirect(place))
      :same_as(other) => area.absolute("{root.address}{other}")
      :dead_end(_) => continue
    }

    area.link("{root.place}{path}", target)
    @links[path] = target
  }
}

// `place` is where the root is now.
pub fn StandIns.add_to(self, edit layout: Layout, place: Str) {
  for path, destination in @folders { layout.folders["{place}{path}"] = destination }
  for path, target in @links { layout.links["{place}{path}"] = target }
}
