// Answers captains' questions, as the lines of a reply. Nothing here waits or changes anything.
import ./river { River }

pub fn landings(river: River) -> List<Text> {
  river.landings.map(landing => "{landing.name} {landing.cell.center_text()}")
}
