// Which of a region's links a run is about.
import ./api { Inventory }

// With no ids, every link is chosen.
pub data Choice { ids: Set<Text> = Set() }

pub fn Choice.has(self, id: Str) -> Bool { @ids.is_empty() or @ids.has(id) }

// Returns the ids that the region's list lacks. A link whose entry can't be used is still listed.
pub fn Choice.unlisted(self, inventory: Inventory) -> List<Text> {
  claim every id: Text { result.has(id) == (@ids.has(id) and not inventory.has(id)) }

  @ids.keys().filter(id => {
    inventory.links.all(link => link.id != id) and inventory.skipped.all(link => link.id != id)
  })
}
