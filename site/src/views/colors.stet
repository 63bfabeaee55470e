import ../rules/party { Party }

// Each person keeps one color in the list, on the floor and in the timeline. The last has gold.
pub fn hue_of(party: Party, at: Int) -> Int {
  if at == party.walkers.size - 1 {
    80
  } else {
    [15, 250, 150, 320, 205, 45, 285, 120][party.walkers[at].id % 8]
  }
}
