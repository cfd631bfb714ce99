// An add-on may link to or into one that's left out, and go up from there. So that one's copy is
// put in a view: a folder that otherwise has just links to the trial's add-ons.
import io
import ../paths { last_name }
import ../trials { Addons }
import ./area { Area }
import ./copies { Copies }

// Each view has a link to every add-on, so with hundreds, a view for each copy would take seconds.
const link_budget = 1000

// If one of the trial's add-ons is just a link to a copy, the copy takes that add-on's name.
// However many of those share a view, it lists just the trial's add-ons, so they all go in view 0.
// Any other copy adds a name that the trial doesn't have, and so is kept out of that view.
const alias_view = 0

// Moves each left-out copy that these add-ons link to into a view, and returns where the views are.
pub fn make_views(area: Area, edit copies: Copies, addons: Addons) -> Set<Text> {
  names = addons.keys().sorted()
  aliases = copies.aliases_among(names)
  other_views = link_budget.ceil_div(names.size + 1)
  var views = Set<Text>()
  for at, target in copies.reached_from(addons).difference(addons).keys() {
    alias = aliases.get(target)
    view = "{area.copies_folder}-{if alias is none { at % other_views + 1 } else { alias_view }}"

    // A hidden name keeps its ending, for a loader that goes by that.
    hidden = "{last_name(area.copies_folder)}-{at}-{target.last_bytes(100)}"
    views.add(view)
    io.make_folders(area.own(view), durable: false)
    copies.move(target, "{view}/{alias else hidden}")
  }

  taken = copies.places()
  for view in views {
    for name in names {
      if taken.has("{view}/{name}") { continue }
      area.link("{view}/{name}", area.absolute("{area.copies_folder}/{name}"))
    }
  }

  views
}
