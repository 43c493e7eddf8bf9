// Which of a region's links a run is about.
import ./api { Inventory }

pub type Choice = every_link | only(ids: Set<Text>)

// With no ids, every link is chosen.
pub fn Choice.of(ids: [Text]) -> Choice {
  if ids.is_empty() { :every_link } else { :only(Set.of(ids)) }
}

pub fn Choice.has(self, id: Str) -> Bool {
  match self {
    :every_link => true
    :only(ids) => ids.has(id)
  }
}

// Returns the ids that the region's list lacks. A link whose entry can't be used is still listed.
pub fn Choice.unlisted(self, inventory: Inventory) -> List<Text> {
  claim every id: Text {
    result.has(id) == (self is :only(ids) and ids.has(id) and not inventory.has(id))
  }

  :only(ids) = self else return []
  ids.keys().filter(id => {
    inventory.links.all(link => link.id != id) and inventory.skipped.all(link => link.id != id)
  })
}
