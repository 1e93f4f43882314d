import ./ice { Bird, colony_size }

const first_names = [
  "Pip", "Mabel", "Otto", "Nell", "Bo", "Ingrid", "Gus", "Wren", "Tobin", "Juno",
  "Moss", "Edie", "Fitz", "Una", "Rollo", "Hattie", "Ned", "Suki", "Arlo", "Dot",
  "Ivo", "Clem", "Bess", "Kip", "Olga", "Milo", "Tansy", "Hugo", "Zuri", "Alf",
]

const family_names = [
  "Snowfoot", "Waddles", "Floe", "Krill", "Pebble", "Drift", "Sleet", "Flipper", "Rime", "Berg",
]

pub fn first(bird: Bird) -> Text { first_names[bird % 30] }

// Adding the bird's own number keeps one family from starting with the whole edge.
pub fn full(bird: Bird) -> Text { "{first(bird)} {family_names[(bird / 30 + bird) % 10]}" }

expect Set.of(List.filled_by(colony_size, bird => full(bird))).size == 300
